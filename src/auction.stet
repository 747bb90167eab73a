// A round's offers with the names taken off, and the one function that hands out rooms to them.
import ./hotel { Day, Stay }

// An offer that could win if there were room. Bookings are numbered, and so are room types, from
// the lowest rank up.
pub data Bid { booking: Int, from: Int, to: Int, stay: Stay, cents: Int } where from < to

// A room type on one night.
pub data Slot { room_type: Int, night: Day }

// `bids` has the earliest first. `spare` has the rooms that are neither booked nor held, for each
// slot that a bid wants, and may be below 0.
pub data Auction { bids: List<Bid>, spare: Map<Slot, Int> }

pub fn Auction.spare_in(self, slot: Slot) -> Int { @spare.get(slot) else 0 }

spec fn moves_in(winners: [Bid], slot: Slot) -> Int {
  winners.count(
    bid => bid.to == slot.room_type and bid.stay.check_in <= slot.night < bid.stay.check_out
  )
}

spec fn moves_out(winners: [Bid], slot: Slot) -> Int {
  winners.count(
    bid => bid.from == slot.room_type and bid.stay.check_in <= slot.night < bid.stay.check_out
  )
}

// Some winners, who all fit. `change` is what they've done to each slot's spare rooms.
pub type Allocation {
  pub readonly auction: Frozen<Auction>,
  pub readonly winners: List<Bid> = [],
  upgraded: Set<Int> = Set(),
  change: Map<Slot, Int> = Map(),
}
  // Whoever moves into a room type finds a room on every night, and not one that's held.
  claim every slot: Slot {
    if moves_in(@winners, slot) > 0 {
      moves_in(@winners, slot) <= (@auction.spare.get(slot) else 0) + moves_out(@winners, slot)
    }
  }
  // No booking wins twice.
  claim every booking: Int {
    @winners.count(bid => bid.booking == booking) == if @upgraded.has(booking) { 1 } else { 0 }
  }
  claim every slot: Slot {
    (@change.get(slot) else 0) == moves_out(@winners, slot) - moves_in(@winners, slot)
  }

pub fn Allocation.new(take auction: Frozen<Auction>) -> Allocation { Allocation { auction } }

pub fn Allocation.is_upgraded(self, booking: Int) -> Bool { @upgraded.has(booking) }

pub fn Allocation.spare_in(self, slot: Slot) -> Int {
  claim result
    == (@auction.spare.get(slot) else 0) + moves_out(@winners, slot) - moves_in(@winners, slot)

  @auction.spare_in(slot) + (@change.get(slot) else 0)
}

// The nights of the bid's stay on which the room type that it wants has no room left.
pub fn Allocation.full_nights(self, bid: Bid) -> List<Day> {
  claim every night: Day {
    result.has(night)
      == (bid.stay.covers(night) and @spare_in(Slot { room_type: bid.to, night }) <= 0)
  }

  var nights = List<Day>()
  for night in bid.stay.check_in..bid.stay.check_out {
    if @spare_in(Slot { room_type: bid.to, night }) <= 0 { nights.push(night) }
  }

  nights
}

// Makes the bid a winner, unless its booking has won already or one of its nights is full.
pub fn Allocation.grant(edit self, bid: Bid) -> Bool {
  claim result
    == (not (old self).is_upgraded(bid.booking) and (old self).full_nights(bid).is_empty())
  claim @winners == if result { old @winners + [bid] } else { old @winners }

  if @is_upgraded(bid.booking) or not @full_nights(bid).is_empty() { return false }
  prove every slot: Slot {
    if slot.room_type == bid.to and bid.stay.covers(slot.night) { @spare_in(slot) > 0 }
  }

  add_rooms(edit @change, bid.to, bid.stay, -1)
  add_rooms(edit @change, bid.from, bid.stay, 1)
  @upgraded.add(bid.booking)
  @winners.push(bid)
  true
}

fn add_rooms(edit rooms: Map<Slot, Int>, room_type: Int, stay: Stay, count: Int) {
  claim every slot: Slot {
    (rooms.get(slot) else 0)
      == ((old rooms).get(slot) else 0)
        + if slot.room_type == room_type and stay.covers(slot.night) { count } else { 0 }
  }

  for night in stay.check_in..stay.check_out {
    rooms.get_or_insert(Slot { room_type, night }, 0) += count
  }
}

// Tries the favored bids and then all of them, each from the best room type down, so that a room is
// freed before it's asked for. If the favored bids fit together then they all win, and afterward no
// other bid fits.
pub fn allocate(auction: Frozen<Auction>, is_favored: [Bool]) -> Allocation {
  require is_favored.size == auction.bids.size
  claim identical(result.auction, auction)
  claim every winner in result.winners { auction.bids.has(winner) }

  var order = List.filled_by(auction.bids.size, i => i)
  order.sort_by(i => (-auction.bids[i].to, -auction.bids[i].cents))
  var allocation = Allocation(auction)
  for i in order {
    if is_favored[i] { _ = allocation.grant(auction.bids[i]) }
  }

  for i in order { _ = allocation.grant(auction.bids[i]) }

  allocation
}

pub fn Allocation.cents(self) -> Int { @winners.sum(bid => bid.cents) }
