// Keeps a charge for each upgrade that was won.
import ./entries { Entry }
import ./hotel { Booking, Stay }
import ./state { Charge, ChargeStatus, State }

pub fn add(edit state: State, won: Entry) {
  Entry { key, offer } = won
  number = state.charges.count_under(key.booking)
  charge = Charge { number, to: key.to, nightly: offer.nightly, stay: offer.stay }
  state.charges.insert((key.booking, key.round), charge)
}

// Gives new dates or a new status to the charge for this booking's upgrade, if it has one.
pub fn revise(edit state: State, reference: Str, was: Booking, stay: Stay, status: ChargeStatus) {
  upgrade = was.upgrade else return
  charge = state.charge(reference, upgrade.round)
  if (charge.status, charge.to, charge.nightly, charge.stay)
      != (ChargeStatus.due, upgrade.to, upgrade.nightly, was.stay) {
    panic("an upgrade that stands agrees with its charge")
  }

  state.charges.put((reference, upgrade.round), Charge { ..charge, stay, status })
}
