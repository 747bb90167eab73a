// Saves an allocation's winners in their bookings.
part proofs/moving

import ./auction { Allocation, Bid, Slot, moves_in, net_moves, total }
import ./entries { Entry, stands_for }
import ./hotel { Booking, Day, Stay, Upgrade }
import ./state { State, max_count }
import ./upgrades

// Whether the entry's booking is as it was, but with the upgrade that was offered for.
pub spec fn is_awarded(before: State, after: State, entry: Entry) -> Bool {
  was = before.bookings.row(entry.key.booking) else return false
  now = after.bookings.row(entry.key.booking) else return false
  upgrade = Upgrade { round: entry.key.round, to: entry.key.to, nightly: entry.offer.nightly }
  now == Booking { ..was, upgrade }
}

// Whether the booking still has the room type and the stay that the offer was for.
pub spec fn is_current(state: State, entry: Entry) -> Bool {
  booking = state.bookings.row(entry.key.booking) else return false
  booking.room_type == entry.offer.from
    and booking.stay == entry.offer.stay
    and booking.upgrade is none
}

// Whether, on each of these nights, the room type's guests all fit in its rooms that aren't held.
pub spec fn has_room(state: State, code: Text, nights: Stay) -> Bool {
  every night in nights.check_in..nights.check_out {
    state.sleepers(code, night) <= state.unheld_rooms(code, night)
  }
}

// Whether, on one of these nights, the room type has no room for another guest.
pub spec fn is_full(state: State, code: Text, nights: Stay) -> Bool {
  any night in nights.check_in..nights.check_out {
    state.sleepers(code, night) >= state.unheld_rooms(code, night)
  }
}

// The allocation's claims are about numbered slots. These say the same of the saved rows.
pub fn save(edit state: State, entered: [Entry], allocation: Allocation) {
  proved require stands_for(allocation.auction, entered, state)
  proved require every entry in entered { is_current(state, entry) }
  claim identical(state, State { ..old state, bookings: state.bookings })
  claim every i in 0..entered.size {
    if allocation.has_won[i] { is_awarded(old state, state, entered[i]) }
  }

  claim every reference: Text {
    identical(state.bookings.row(reference), (old state).bookings.row(reference))
      or any i in 0..entered.size {
        allocation.has_won[i] and entered[i].key.booking == reference
      }
  }

  claim every i in 0..entered.size {
    if allocation.has_won[i] { has_room(state, entered[i].key.to, entered[i].offer.stay) }
  }

  claim every i in 0..entered.size {
    if allocation.is_blocked(allocation.auction.bids[i]) {
      is_full(state, entered[i].key.to, entered[i].offer.stay)
    }
  }

  claim every code: Text {
    every night: Int {
      state.sleepers(code, night)
        <= max((old state).sleepers(code, night), state.unheld_rooms(code, night))
    }
  }

  claim state.bookings.sum_change((old state).bookings, Booking.cents_owed)
    == some(allocation.total_cents())

  spec has_won = allocation.has_won
  spec before = state
  prove every i in 0..entered.size {
    every j in 0..entered.size {
      if has_won[i] and has_won[j] and entered[i].key.booking == entered[j].key.booking { i == j }
    }
  }

  for done, Entry { key, offer } in entered {
    invariant identical(state, State { ..old state, bookings: state.bookings })
    invariant every i in 0..done { not has_won[i] or is_awarded(old state, state, entered[i]) }
    invariant every reference: Text {
      identical(state.bookings.row(reference), (old state).bookings.row(reference))
        or any i in 0..done { has_won[i] and entered[i].key.booking == reference }
    }

    invariant every code: Text {
      every night: Int {
        state.sleepers(code, night)
          == (old state).sleepers(code, night) + arrivals(entered, has_won, done, code, night)
      }
    }

    invariant state.bookings.sum_change((old state).bookings, Booking.cents_owed)
      == some(range_list(0, done)
        .sum(i => if has_won[i] { allocation.auction.bids.get(i)?.cents else 0 } else { 0 }))

    if not allocation.has_won[done] { continue }
    booking = state.bookings.get(key.booking) else panic("an entered offer has a booking")
    prove identical(state.bookings.row(key.booking), (old state).bookings.row(key.booking))
    state.bookings.put(key.booking, upgrades.award(booking, key.round, key.to, offer))
  }

  prove every code: Text {
    every night: Int {
      state.unheld_rooms(code, night) == before.unheld_rooms(code, night)
    }
  }

  proof winners_fit(before, state, entered, allocation)
}
