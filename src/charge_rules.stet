// The rules about charges. A booking's upgrade and its charge change together, so they always
// agree.
import server/saved_state { Tx }
import ./hotel { Booking }
import ./state { Charge, ChargeStatus, State }

// `State.rules` says why each has a `kept_…` name and a `proved require`.
pub fn guard(before: State, after: State, edit tx: Tx) {
  bookings_agree = after.bookings.all_changes(before.bookings, (reference, earlier, saved) => {
    if earlier?.upgrade == saved?.upgrade and earlier?.stay == saved?.stay { return true }
    has_true_charge(after, reference, earlier) and has_true_charge(after, reference, saved)
  })

  charges_agree = after.charges.all_changes(before.charges, ((reference, round), _, _) => {
    is_true_charge(after, reference, round)
  })

  kept_agree = tx.keeps_rule(
    "a charge is due just while its upgrade stands, at that price and for those nights",
    bookings_agree and charges_agree,
  )
  proved require kept_agree

  only_falls = after.charges.all_changes(before.charges, ((reference, _), earlier, saved) => {
    was = earlier else return true
    now = saved else return false
    if now == was { return true }
    if was.status is not :due { return false }
    if now.status is not :due {
      status: ChargeStatus = if after.bookings.has(reference) { :ended } else { :canceled }
      return now == Charge { ..was, status }
    }

    now == Charge { ..was, stay: now.stay }
      and now.stay.check_out - now.stay.check_in <= was.stay.check_out - was.stay.check_in
  })

  kept_only_falls = tx.keeps_rule("a charge only moves, falls or stops for good", only_falls)
  proved require kept_only_falls
}

// `booking` may be as it was before the change.
fn has_true_charge(state: State, reference: Str, booking: Booking?) -> Bool {
  upgrade = booking?.upgrade else return true
  is_true_charge(state, reference, upgrade.round)
}

// Whether there's a charge for what this reference won in this round, and the booking bears it out.
fn is_true_charge(state: State, reference: Str, round: Str) -> Bool {
  charge = state.charges.get((reference, round)) else return false
  booking = state.bookings.get(reference) else return charge.status is not :due
  if booking.upgrade is some(upgrade) and upgrade.round == round {
    charge.status is :due
      and charge.to == upgrade.to
      and charge.nightly == upgrade.nightly
      and charge.stay == booking.stay
  } else {
    charge.status is not :due
  }
}
