// Keeps a charge for each upgrade that was won.
import ./hotel { Booking, Nightly, Stay }
import ./state { Charge, ChargeStatus, OfferKey, State }

pub fn add(edit state: State, won: OfferKey, nightly: Nightly, stay: Stay, status: ChargeStatus) {
  number = state.charges.count_under(won.booking)
  charge = Charge { number, to: won.to, nightly, stay, status }
  state.charges.insert((won.booking, won.round), charge)
}

// Gives new dates or a new status to the charge for this booking's upgrade, if it has one.
pub fn revise(edit state: State, reference: Str, was: Booking, stay: Stay, status: ChargeStatus) {
  upgrade = was.upgrade else return
  charge = state.charge(reference, upgrade.round)
  if (charge.status, charge.to, charge.nightly, charge.stay)
      != (ChargeStatus.due, upgrade.to, upgrade.nightly, was.stay) {
    panic("an upgrade that stands agrees with its charge")
  }

  state.charges.put((reference, upgrade.round), Charge { ..charge, stay, status })
}
