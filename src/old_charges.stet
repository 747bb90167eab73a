// Gives a charge to each upgrade that was won before charges were kept. In those days no upgrade
// was shortened or ended, so each either stands as it was won, or went with its booking.
import server/rules
import ./access
import ./charges
import ./state { database, OfferKey, State }

const batch_size = 2000

// This has to finish before any request or job runs. If it's cut short, the next start goes on.
pub fn add_missing() {
  for batch in uncharged_winners(database.state()).chunks(batch_size) {
    database.change(rules.no_caller(), (state, _) => {
      for key in batch { add(edit state, key) }
    })
  }
}

// Earliest won first. Nothing says when a round was settled, so that goes by when it closed, except
// that an upgrade that stands has to be its reference's latest.
fn uncharged_winners(state: State) -> List<OfferKey> {
  var winners = List<OfferKey>()
  for row in state.outcomes.all() {
    if row.value() is not :won { continue }
    key = row.key()
    if not state.charges.has((key.booking, key.round)) { winners.push(key) }
  }

  winners.sort_by(key => (stands(state, key), state.round(key.round).closes_at))
  winners
}

fn stands(state: State, won: OfferKey) -> Bool {
  state.bookings.get(won.booking)?.upgrade?.round == some(won.round)
}

fn add(edit state: State, won: OfferKey) {
  if state.bookings.get(won.booking) is some(booking)
      and booking.upgrade is some(upgrade)
      and upgrade.round == won.round {
    if upgrade.to != won.to { panic("a booking wins once in a round") }
    return charges.add(edit state, won, upgrade.nightly, booking.stay, :due)
  }

  stored = state.offers.get(won) else panic("a settled offer is never removed")
  offer = access.unsealed(state, won, stored) else panic("the round is settled")
  charges.add(edit state, won, offer.nightly, offer.stay, :canceled)
}
