// Small auctions for the tests, and a slow model of the spec that calls none of the code.
import random
import /src/auction { Auction, Bid, Slot }
import /src/hotel { Stay }

pub fn bid(booking: Int, from: Int, to: Int, check_in: Int, check_out: Int, cents: Int) -> Bid {
  Bid { booking, from, to, stay: Stay { check_in, check_out }, cents }
}

// `spare` has a list of nights for each room type.
pub fn auction_of(bids: List<Bid>, spare: List<List<Int>>) -> Frozen<Auction> {
  var slots = Map<Slot, Int>()
  for room_type, nights in spare {
    for night, rooms in nights { slots[Slot { room_type, night }] = rooms }
  }

  Frozen.of(Auction { bids, spare: slots })
}

// An auction with four room types and five nights. Its few prices make ties common, and some of
// its nights are short of rooms from the start.
pub fn small_auction(seed: u64, bookings: Int) -> Frozen<Auction> {
  var rng = random.new(seed), bids = List<Bid>()
  for booking in 0..bookings {
    (from, check_in) = (rng.below(3), rng.below(4))
    check_out = min(check_in + 1 + rng.below(3), 5)
    for to in from + 1..4 {
      cents = (check_out - check_in) * (1 + rng.below(4)) * 500
      if rng.below(3) > 0 {
        bids.push(bid(booking, from, to, check_in, check_out, cents))
      }
    }
  }

  spare =
    List.filled_by(4, _ => List.filled_by(5, _ => [-2, -1, 0, 0, 0, 1, 1, 1, 2, 3][rng.below(10)]))
  auction_of(bids, spare)
}

fn sleeps(guest: Bid, night: Int) -> Bool { guest.stay.check_in <= night < guest.stay.check_out }

pub fn rooms_left(auction: Auction, winners: [Bid], room_type: Int, night: Int) -> Int {
  arriving = winners.count(guest => guest.to == room_type and sleeps(guest, night))
  leaving = winners.count(guest => guest.from == room_type and sleeps(guest, night))
  auction.spare[Slot { room_type, night }] + leaving - arriving
}

// Whether each winner has one upgrade, and a room on every night.
pub fn all_fit(auction: Auction, winners: [Bid]) -> Bool {
  for winner in winners {
    if winners.count(other => other.booking == winner.booking) > 1 { return false }
    for night in winner.stay.check_in..winner.stay.check_out {
      if rooms_left(auction, winners, winner.to, night) < 0 { return false }
    }
  }

  true
}

// The most that any set of winners pays.
pub fn best_cents(auction: Auction) -> Int { best_from(auction, 0, []) }

fn best_from(auction: Auction, next: Int, winners: [Bid]) -> Int {
  candidate = auction.bids.get(next)
    else return if all_fit(auction, winners) { winners.sum(winner => winner.cents) } else { 0 }
  without = best_from(auction, next + 1, winners)
  if winners.any(winner => winner.booking == candidate.booking) { return without }
  max(without, best_from(auction, next + 1, winners + [candidate]))
}

// About 1,000 bids, for six room types and a month of arrivals. A night may start as many as
// `shortage` rooms short.
pub fn large_auction(seed: u64, shortage: Int) -> Frozen<Auction> {
  var rng = random.new(seed), bids = List<Bid>(), booking = 0
  while bids.size < 1000 {
    (from, check_in) = (min(rng.below(5), rng.below(5)), rng.below(30))
    nights = 1 + min(rng.below(10), rng.below(10))
    for to in from + 1..min(6, from + 4) {
      if rng.below(2) > 0 { continue }
      nightly = ((to - from) * 1500 + rng.below(5000)) / 500 * 500
      bids.push(bid(booking, from, to, check_in, check_in + nights, nights * nightly))
    }

    booking += 1
  }

  auction_of(
    bids,
    List.filled_by(6, _ => List.filled_by(40, _ => rng.below(6 + shortage) - shortage)),
  )
}
