// Gives a charge to each upgrade that was won before charges were kept. In those days no upgrade
// was shortened or ended, so each either stands as it was won, or went with its booking.
import server/rules
import ./access
import ./charges
import ./hotel { Stay, Upgrade }
import ./state { database, OfferKey, State }

const batch_size = 2000

// This has to finish before any request or job runs. If it's cut short, the next start goes on.
pub fn add_missing() {
  for batch in uncharged_winners(database.state()).chunks(batch_size) {
    database.change(rules.no_caller(), (state, _) => {
      for key in batch { add(edit state, key) }
    })
  }
}

// Earliest won first. Nothing says when a round was settled, so that goes by when it closed, except
// that an upgrade that stands has to be its reference's latest.
fn uncharged_winners(state: State) -> List<OfferKey> {
  var winners = List<OfferKey>()
  for row in state.outcomes.all() {
    if row.value() is not :won { continue }
    key = row.key()
    if not state.charges.has((key.booking, key.round)) { winners.push(key) }
  }

  winners.sort_by(key => {
    (standing_upgrade(state, key) is not none, state.round(key.round).closes_at)
  })

  winners
}

// The upgrade that this offer won, and the stay that it's for, if the booking still has it.
fn standing_upgrade(state: State, won: OfferKey) -> (Upgrade, Stay)? {
  booking = try state.bookings.get(won.booking)
  upgrade = try booking.upgrade
  if upgrade.round == won.round { (upgrade, booking.stay) } else { none }
}

fn add(edit state: State, won: OfferKey) {
  if standing_upgrade(state, won) is some((upgrade, stay)) {
    if upgrade.to != won.to { panic("a booking wins once in a round") }
    return charges.add(edit state, won, upgrade.nightly, stay, :due)
  }

  offer = access.settled_offer(state, won)
  charges.add(edit state, won, offer.nightly, offer.stay, :canceled)
}
