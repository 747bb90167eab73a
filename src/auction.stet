// A round's offers with the names taken off, and the one type that hands out rooms to them.
part proofs/winners

import ./hotel { Day, Stay }

// An offer that could win if there were room. Bookings are numbered, and so are room types, from
// the lowest rank up.
pub data Bid { booking: Int, from: Int, to: Int, stay: Stay, cents: Int }
  where from < to and cents > 0

// Two bids with the same move need just the same rooms, and free the same ones.
pub fn Bid.move(self) -> (Int, Int, Stay) { (@from, @to, @stay) }

// A room type on one night.
pub data Slot { room_type: Int, night: Day }

// `bids` has the earliest first. `spare` has the rooms that are neither booked nor held, for each
// slot that a bid wants, and may be below 0.
pub data Auction { bids: List<Bid>, spare: Map<Slot, Int> }

pub fn Auction.spare_in(self, slot: Slot) -> Int { @spare.get(slot) else 0 }

// The position of each bid, from the best room type down and then from the highest offer.
pub fn Auction.best_rooms_first(self) -> List<Size> {
  claim every i in 0..@bids.size { result.has(i) }

  var order = List.filled_by<Size>(@bids.size, i => i)
  order.sort_by(i => (-@bids[i].to, -@bids[i].cents))
  order
}

// What the bid does to the number of guests in a slot, if it wins.
pub spec fn moves_in(bid: Bid, slot: Slot) -> Int {
  if not (bid.stay.check_in <= slot.night < bid.stay.check_out) { return 0 }
  Int(bid.to == slot.room_type) - Int(bid.from == slot.room_type)
}

// Adds up an amount for the position of each winner.
pub spec fn total(has_won: [Bool], amount: fn(Int) -> Int) -> Int {
  range_list(0, has_won.size).sum(i => if has_won[i] { amount(i) } else { 0 })
}

// How many more winners move into the slot than out of it.
pub spec fn net_moves(bids: [Bid], has_won: [Bool], slot: Slot) -> Int {
  total(has_won, i => if bids.get(i) is some(bid) { moves_in(bid, slot) } else { 0 })
}

// Some winners, who all fit. A bid is known by its position in the auction. `winner_of` has each
// upgraded booking's bid, and `change` is what the winners have done to each slot's spare rooms.
pub type Allocation {
  pub readonly auction: Frozen<Auction>,
  pub readonly has_won: List<Bool>,
  pub readonly winner_of: Map<Int, Size> = Map(),
  change: Map<Slot, Int> = Map(),
}
  claim @has_won.size == @auction.bids.size
  // Whoever moves into a room type finds a room on every night, and not one that's held.
  claim every i in 0..@has_won.size {
    every slot: Slot {
      if @has_won[i] and moves_in(@auction.bids[i], slot) > 0 {
        net_moves(@auction.bids, @has_won, slot) <= (@auction.spare.get(slot) else 0)
      }
    }
  }
  // No booking wins twice.
  claim every i in 0..@has_won.size {
    @has_won[i] == (@winner_of.get(@auction.bids[i].booking) is some(winner) and winner == i)
  }
  claim every booking: Int {
    if @winner_of.get(booking) is some(i) { @auction.bids.get(i)?.booking == booking }
  }
  claim every slot: Slot {
    (@change.get(slot) else 0) == -net_moves(@auction.bids, @has_won, slot)
  }

pub fn Allocation.new(take auction: Frozen<Auction>) -> Allocation {
  claim identical(result.auction, auction)

  has_won = List.filled(auction.bids.size, false)
  Allocation { auction, has_won }
}

pub fn Allocation.is_upgraded(self, booking: Int) -> Bool { @winner_of.has(booking) }

pub fn Allocation.spare_in(self, slot: Slot) -> Int {
  claim result == (@auction.spare.get(slot) else 0) - net_moves(@auction.bids, @has_won, slot)

  @auction.spare_in(slot) + (@change.get(slot) else 0)
}

// Whether the room type that the bid wants has no room left on some night of its stay.
pub spec fn Allocation.is_blocked(self, bid: Bid) -> Bool {
  any night in bid.stay.check_in..bid.stay.check_out {
    (@auction.spare.get(Slot { room_type: bid.to, night }) else 0)
      <= net_moves(@auction.bids, @has_won, Slot { room_type: bid.to, night })
  }
}

// The nights of the bid's stay on which the room type that it wants has no room left.
pub fn Allocation.full_nights(self, bid: Bid) -> List<Day> {
  claim every night: Day {
    result.has(night)
      == (bid.stay.covers(night) and @spare_in(Slot { room_type: bid.to, night }) <= 0)
  }

  claim result.is_empty() == not @is_blocked(bid)

  var nights = List<Day>()
  for night in bid.stay.check_in..bid.stay.check_out {
    if @spare_in(Slot { room_type: bid.to, night }) <= 0 { nights.push(night) }
  }

  nights
}

// Makes a bid a winner, unless its booking has won already or one of its nights is full.
pub fn Allocation.grant(edit self, at: Size) -> Bool {
  require at < @auction.bids.size
  spec wanted = (old @auction).bids[at]
  claim result == (not (old self).is_upgraded(wanted.booking) and not (old self).is_blocked(wanted))
  claim identical(@auction, old @auction)
  claim if result {
    not (old @has_won)[at] and @has_won == (old @has_won).with_item_at(at, true)
  } else {
    identical(self, old self)
  }

  bid = @auction.bids[at]
  if @is_upgraded(bid.booking) or not @full_nights(bid).is_empty() { return false }
  prove every slot: Slot {
    if slot.room_type == bid.to and bid.stay.covers(slot.night) { @spare_in(slot) > 0 }
  }

  proof moves_after_change(@auction.bids, @has_won, at, true)
  add_rooms(edit @change, bid.to, bid.stay, -1)
  add_rooms(edit @change, bid.from, bid.stay, 1)
  @winner_of[bid.booking] = at
  @has_won[at] = true
  true
}

// Gives a winner's rooms to another bid for the same move, unless that one's booking has won.
pub fn Allocation.hand_over(edit self, from: Size, to: Size) -> Bool {
  require from < @auction.bids.size, to < @auction.bids.size
  spec bids = (old @auction).bids
  claim result
    == ((old @has_won)[from]
      and not (old self).is_upgraded(bids[to].booking)
      and bids[from].move() == bids[to].move())
  claim identical(@auction, old @auction)
  claim if result {
    not (old @has_won)[to]
      and @has_won == (old @has_won).with_item_at(from, false).with_item_at(to, true)
  } else {
    identical(self, old self)
  }

  (giver, taker) = (@auction.bids[from], @auction.bids[to])
  if not @has_won[from] or @is_upgraded(taker.booking) or giver.move() != taker.move() {
    return false
  }

  prove every slot: Slot { moves_in(giver, slot) == moves_in(taker, slot) }
  proof moves_after_change(@auction.bids, @has_won, from, false)
  _ = @winner_of.swap_remove(giver.booking)
  @has_won[from] = false
  @winner_of[taker.booking] = to
  @has_won[to] = true
  true
}

fn add_rooms(edit rooms: Map<Slot, Int>, room_type: Int, stay: Stay, count: Int) {
  claim every slot: Slot {
    (rooms.get(slot) else 0)
      == ((old rooms).get(slot) else 0)
        + if slot.room_type == room_type and stay.covers(slot.night) { count } else { 0 }
  }

  for night in stay.check_in..stay.check_out {
    rooms.get_or_insert(Slot { room_type, night }, 0) += count
  }
}

// Tries the favored bids and then all of them, each from the best room type down, so that a room is
// freed before it's asked for. If the favored bids fit together then they all win, and afterward no
// other bid fits.
pub fn allocate(auction: Frozen<Auction>, is_favored: [Bool]) -> Allocation {
  require is_favored.size == auction.bids.size
  claim identical(result.auction, auction)
  claim terminates

  order = auction.best_rooms_first()
  var allocation = Allocation(auction)
  for i in order {
    if is_favored[i] { _ = allocation.grant(i) }
  }

  for i in order { _ = allocation.grant(i) }

  allocation
}

pub fn Allocation.winners(self) -> List<Bid> {
  var winners = List<Bid>()
  for i, bid in @auction.bids {
    if @has_won[i] { winners.push(bid) }
  }

  winners
}

pub spec fn Allocation.total_cents(self) -> Int {
  total(@has_won, i => @auction.bids.get(i)?.cents else 0)
}

pub fn Allocation.cents(self) -> Int {
  claim result == @total_cents()

  var cents = 0
  for done, bid in @auction.bids {
    if @has_won[done] { cents += bid.cents }
  }

  cents
}
