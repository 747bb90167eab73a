// A small hotel as plain lists, for checking a settlement against the spec. It counts rooms by
// looking at every booking, and calls none of the program's code except to save its rows.
import random
import server/private_rows { Private }
import /src/hotel { Booking, Feature, Money, Nightly, RoomCount, RoomType, Stay, Stock, Upgrade }
import /src/state { OfferKey, Round, State, StockOverride }
import /src/upgrades { Offer }

// The round that's settled, and the day on which that happens. Every night is before `horizon`.
pub const round = "r"
pub const today = 1
pub const horizon = 7

pub data PlainOffer { key: OfferKey, offer: Offer }

pub data PlainHotel {
  room_types: Map<Text, RoomType> = Map(),
  overrides: Map<(Text, Int), StockOverride> = Map(),
  bookings: Map<Text, Booking> = Map(),
  offers: List<PlainOffer> = [],
}

// The codes aren't in order of rank, and two room types may have the same one.
const codes: List<Text> = ["a", "b", "c", "d"]

fn some_code(edit rng: random.Rng) -> Text { codes[rng.below(codes.size)] }

fn some_count(edit rng: random.Rng, limit: Int) -> RoomCount { rng.below(limit) }

fn some_stay(edit rng: random.Rng) -> Stay {
  check_in = [today, 2, 2, 2, 2, 3, 3, 3, 3, 4][rng.below(10)]
  Stay { check_in, check_out: check_in + 1 + rng.below(3) }
}

fn some_room_type(edit rng: random.Rng) -> RoomType {
  features: List<Feature> = if rng.below(3) > 0 { ["lift"] } else { [] }
  usual_stock = Stock { rooms: 1 + some_count(edit rng, 3), held: some_count(edit rng, 4) / 3 }
  RoomType { name: "A room", rank: rng.below(12), features, usual_stock }
}

// Some nights are oversold, some bookings were upgraded in an earlier round, and some offers are
// for a booking that has changed since.
pub fn some_hotel(edit rng: random.Rng, bookings: Int) -> PlainHotel {
  var plain = PlainHotel {}
  for code in codes { plain.room_types[code] = some_room_type(edit rng) }

  for i in 0..bookings { plain.add_guest(edit rng, "{i}") }

  // Night 3 is nearly sold out, so that winners often need each other's rooms.
  for code in codes {
    rooms = plain.sleepers([], code, 3) + plain.room_types[code].usual_stock.held + rng.below(2)
    plain.room_types[code].usual_stock.rooms = rooms
  }

  for _ in 0..3 { plain.make_desk_change(edit rng) }

  plain
}

fn PlainHotel.add_guest(edit self, edit rng: random.Rng, name: Str) {
  (from, stay) = (some_code(edit rng), some_stay(edit rng))
  upgrade: Upgrade? = if rng.below(8) > 0 {
    none
  } else {
    Upgrade { round: "earlier", to: some_code(edit rng), nightly: 5 }
  }

  requires: List<Feature> = if rng.below(4) > 0 { [] } else { ["lift"] }
  @bookings[name] = Booking {
    guest_name: "A Guest",
    room_type: from,
    stay,
    requires,
    holder: :member(name),
    upgrade,
  }

  for to in codes {
    is_better = @room_types[to].rank > @room_types[from].rank
    if (rng.below(6) == 0) == is_better { continue }
    guest: Text = if rng.below(12) > 0 { name } else { "an earlier holder" }
    key = OfferKey {
      round: if rng.below(12) > 0 { round } else { "other" },
      booking: name,
      to,
      guest,
    }

    nightly: Nightly = Money.units(1000 + 525 * rng.below(3))
    sequence = "{rng.below(100).zero_pad(2)}-{name}-{to}"
    @offers.push(PlainOffer { key, offer: Offer { from, stay, nightly, sequence } })
  }
}

pub fn PlainHotel.make_desk_change(edit self, edit rng: random.Rng) {
  (code, reference) = (some_code(edit rng), "{rng.below(@bookings.size + 1)}")
  match rng.below(9) {
    0 => @room_types[code] = some_room_type(edit rng)
    1 => _ = @bookings.swap_remove(reference)
    2 => if edit @bookings.get(reference) is some(it) { it.stay = some_stay(edit rng) }
    3 => if edit @bookings.get(reference) is some(it) { it.room_type = code }
    4 => {
      stay = some_stay(edit rng)
      @bookings["late"] = Booking { guest_name: "A Guest", room_type: code, stay, requires: [] }
    }
    else => {
      rooms: RoomCount? = if rng.below(2) == 0 { some_count(edit rng, 5) } else { none }
      held: RoomCount? = if rng.below(2) == 0 { some_count(edit rng, 3) } else { none }
      @overrides[(code, rng.below(horizon))] = StockOverride { rooms, held }
    }
  }
}

// Gives each offer an equal one from its booking's twin, which isn't among the bookings.
pub fn PlainHotel.add_twins_offers(edit self) {
  @offers.append(@offers.map(it => {
    PlainOffer { ..it, key: OfferKey { ..it.key, booking: "{it.key.booking}-twin" } }
  }))
}

// Puts twins in place of some bookings. That changes who may win, but no price or count of rooms.
pub fn PlainHotel.swap_in_twins(edit self, edit rng: random.Rng) {
  for reference in @bookings.keys() {
    if rng.below(2) == 0 { continue }
    booking = @bookings.swap_remove(reference) else panic("it's one of the keys")
    @bookings["{reference}-twin"] = booking
  }
}

pub fn PlainHotel.saved(self) -> State {
  var state = State {}
  for code, room_type in @room_types { state.room_types.put(code, room_type) }

  for key, stock in @overrides { state.overrides.put(key, stock) }

  for reference, booking in @bookings { state.bookings.put(reference, booking) }

  for it in @offers { state.offers.put(it.key, Private(it.key.guest, it.offer)) }

  arrivals = Stay { check_in: 0, check_out: horizon }
  state.rounds.put(round, Round { arrivals, closes_at: Moment.epoch(), status: :closed })
  state.rounds.put("other", Round { arrivals, closes_at: Moment.epoch() })
  state
}

pub fn PlainHotel.stock(self, code: Str, night: Int) -> Stock {
  var stock = @room_types[code].usual_stock
  if @overrides.get((code, night)) is some(changed) {
    if changed.rooms is some(rooms) { stock.rooms = rooms }
    if changed.held is some(held) { stock.held = held }
  }

  stock
}

// How many guests would sleep in this room type on this night, if these offers won.
pub fn PlainHotel.sleepers(self, winners: [PlainOffer], code: Str, night: Int) -> Int {
  @bookings.count((reference, booking) => {
    won = winners.first_where(it => it.key.booking == reference)
    room_type = won?.key.to else booking.upgrade?.to else booking.room_type
    room_type == code and booking.stay.check_in <= night < booking.stay.check_out
  })
}

pub fn PlainHotel.rooms_left(self, winners: [PlainOffer], code: Str, night: Int) -> Int {
  stock = @stock(code, night)
  stock.rooms - stock.held - @sleepers(winners, code, night)
}

// Whether the offer could win if there were room.
pub fn PlainHotel.is_valid(self, it: PlainOffer) -> Bool {
  booking = @bookings.get(it.key.booking) else return false
  wanted = @room_types[it.key.to]
  it.key.round == round
    and booking.holder == :member(it.key.guest)
    and (booking.room_type, booking.stay) == (it.offer.from, it.offer.stay)
    and booking.upgrade is none
    and booking.stay.check_in > today
    and wanted.rank > @room_types[booking.room_type].rank
    and booking.requires.all(feature => wanted.features.has(feature))
}

// The nights of the offer's stay on which the room type that it wants has fewer than `rooms` left.
pub fn PlainHotel.short_nights(
  self,
  winners: [PlainOffer],
  it: PlainOffer,
  rooms: Int,
) -> List<Int> {
  nights = List.filled_by(horizon, night => night)
  nights.filter(night => {
    it.offer.stay.check_in <= night < it.offer.stay.check_out
      and @rooms_left(winners, it.key.to, night) < rooms
  })
}

pub fn PlainHotel.can_all_win(self, winners: [PlainOffer]) -> Bool {
  winners.all(it => {
    @is_valid(it)
      and winners.count(other => other.key.booking == it.key.booking) == 1
      and @short_nights(winners, it, 0).is_empty()
  })
}

pub fn cents_of(winners: [PlainOffer]) -> Int {
  winners.sum(it => it.offer.nightly.units * (it.offer.stay.check_out - it.offer.stay.check_in))
}

// The most that any set of winners pays.
pub fn PlainHotel.best_cents(self) -> Int { @best_from(@offers.filter(it => @is_valid(it)), []) }

fn PlainHotel.best_from(self, rest: [PlainOffer], winners: [PlainOffer]) -> Int {
  next = rest.first() else return if @can_all_win(winners) { cents_of(winners) } else { 0 }
  without = @best_from(rest[1..], winners)
  if winners.any(it => it.key.booking == next.key.booking) { return without }
  max(without, @best_from(rest[1..], winners + [next]))
}
