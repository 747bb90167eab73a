// How many rooms a room type has on a night, and how many are booked or spare.
part of state

// These four say what the counts below mean. They read the rows, and use no index and none of the
// code.
pub spec fn sleeps_in(booking: Booking, code: Str, night: Int) -> Bool {
  booking.stay.check_in <= night < booking.stay.check_out
    and code == if booking.upgrade is some(upgrade) { upgrade.to } else { booking.room_type }
}

pub spec fn State.sleepers(self, code: Text, night: Int) -> Int {
  @bookings.sum(booking => Int(sleeps_in(booking, code, night)))
}

pub spec fn State.rooms(self, code: Text, night: Int) -> Int {
  room_type = @room_types.row(code) else return 0
  @overrides.row((code, night))?.rooms else room_type.usual_stock.rooms
}

pub spec fn State.unheld_rooms(self, code: Text, night: Int) -> Int {
  room_type = @room_types.row(code) else return 0
  changed = @overrides.row((code, night))
  rooms = changed?.rooms else room_type.usual_stock.rooms
  held = changed?.held else room_type.usual_stock.held
  rooms - held
}

// The store counts no more rows than this.
pub const max_count = 1 << 50

pub fn State.stock(self, code: Str, night: Day) -> Stock {
  usual = @room_types.read(code, room_type => room_type.usual_stock)
    else panic("a room type is never removed")
  changed = @overrides.get((code, night)) else return usual
  Stock { rooms: changed.rooms else usual.rooms, held: changed.held else usual.held }
}

// How many bookings have a room of this type on this night.
pub fn State.booked(self, code: Str, night: Day) -> Int {
  claim result == min(@sleepers(code, night), max_count)

  count = @bookings.count_by(it => it.night, (code, night))
  spec rows = @bookings.contents()
  prove count == min(rows.filter((_, booking) => sleeps_in(booking, code, night)).size(), max_count)
  proof filter_counts_sleepers(rows, code, night)
  prove @sleepers(code, night) == rows.entry_list().sum(it => Int(sleeps_in(it.value, code, night)))
  count
}

// The rooms that are left for upgrades. It's below 0 if bookings have eaten into the held rooms.
pub fn State.spare(self, code: Str, night: Day) -> Int {
  claim result == @unheld_rooms(code, night) - min(@sleepers(code, night), max_count)

  stock = @stock(code, night)
  stock.rooms - stock.held - @booked(code, night)
}
