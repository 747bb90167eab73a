// Keeps a charge for each upgrade that was won.
import ./hotel { Booking, Nightly, Stay, Upgrade }
import ./state { Charge, ChargeStatus, OfferKey, State }

pub fn add(edit state: State, won: OfferKey, nightly: Nightly, stay: Stay, status: ChargeStatus) {
  number = state.charges.count_under(won.booking)
  charge = Charge { number, to: won.to, nightly, stay, status }
  state.charges.insert((won.booking, won.round), charge)
}

// Gives new dates to the charge for `upgrade`, which the booking `was` has.
pub fn move(edit state: State, reference: Str, was: Booking, upgrade: Upgrade, stay: Stay) {
  charge = due_charge(state, reference, was, upgrade)
  state.charges.put((reference, upgrade.round), Charge { ..charge, stay })
}

// Marks the charge for `upgrade` as ended or canceled.
pub fn stop(
  edit state: State,
  reference: Str,
  was: Booking,
  upgrade: Upgrade,
  status: ChargeStatus,
) {
  charge = due_charge(state, reference, was, upgrade)
  state.charges.put((reference, upgrade.round), Charge { ..charge, status })
}

fn due_charge(state: State, reference: Str, booking: Booking, upgrade: Upgrade) -> Charge {
  charge = state.charge(reference, upgrade.round)
  if (charge.status, charge.to, charge.nightly, charge.stay)
      != (ChargeStatus.due, upgrade.to, upgrade.nightly, booking.stay) {
    panic("an upgrade that stands agrees with its charge")
  }

  charge
}
