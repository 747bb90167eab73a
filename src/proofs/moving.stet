// Carries what an Allocation says of its numbered slots over to the saved bookings.
part of awards

// What an entry does to the number of guests in a room type on a night, if it wins.
spec fn guests_added(entered: [Entry], at: Int, code: Text, night: Int) -> Int {
  entry = entered.get(at) else return 0
  if not (entry.offer.stay.check_in <= night < entry.offer.stay.check_out) { return 0 }
  Int(entry.key.to == code) - Int(entry.offer.from == code)
}

// The same for the winners among the first `count` entries.
spec fn arrivals(entered: [Entry], has_won: [Bool], count: Int, code: Text, night: Int) -> Int {
  range_list(0, count)
    .sum(i => if has_won.get(i) == some(true) { guests_added(entered, i, code, night) } else { 0 })
}

proof fn arrivals_are_moves(
  state: State,
  entered: [Entry],
  allocation: Allocation,
  at: Int,
  night: Day,
) {
  require stands_for(allocation.auction, entered, state), 0 <= at < entered.size
  claim arrivals(entered, allocation.has_won, entered.size, entered[at].key.to, night)
    == net_moves(allocation.auction.bids, allocation.has_won, Slot {
      room_type: allocation.auction.bids[at].to,
      night,
    })

  spec bids = allocation.auction.bids
  prove every i in 0..entered.size {
    guests_added(entered, i, entered[at].key.to, night)
      == moves_in(bids[i], Slot { room_type: bids[at].to, night })
  }
}

proof fn few_leave(entered: [Entry], has_won: [Bool], count: Int, code: Text, night: Int) {
  require count >= 0
  claim arrivals(entered, has_won, count, code, night) >= -count
}

proof fn winners_fit(before: State, after: State, entered: [Entry], allocation: Allocation) {
  require stands_for(allocation.auction, entered, before), entered.size <= 1 << 48
  require every code: Text {
    every night: Int {
      after.unheld_rooms(code, night) == before.unheld_rooms(code, night)
        and after.sleepers(code, night)
          == before.sleepers(code, night)
            + arrivals(entered, allocation.has_won, entered.size, code, night)
    }
  }

  claim every i in 0..entered.size {
    if allocation.has_won[i] { has_room(after, entered[i].key.to, entered[i].offer.stay) }
  } by {
    prove every night in entered[i].offer.stay.check_in..entered[i].offer.stay.check_out {
      after.sleepers(entered[i].key.to, night) <= after.unheld_rooms(entered[i].key.to, night)
    } by {
      arrivals_are_moves(before, entered, allocation, i, night)
      few_leave(entered, allocation.has_won, entered.size, entered[i].key.to, night)
    }
  }

  claim every i in 0..entered.size {
    if allocation.is_blocked(allocation.auction.bids[i]) {
      is_full(after, entered[i].key.to, entered[i].offer.stay)
    }
  }

  claim every code: Text {
    every night: Int {
      if after.sleepers(code, night) > before.sleepers(code, night) {
        any i in 0..entered.size {
          allocation.has_won[i] and guests_added(entered, i, code, night) > 0
        }
      }
    }
  }
}
