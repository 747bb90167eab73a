// The rules about a round and its results. One change settles a round and saves all of its results,
// and no other change adds to them, edits them or removes them.
import server/saved_state { Tx }
import ./hotel { Booking }
import ./roles { desk_role }
import ./state { OfferKey, Round, State }
import ./upgrades { Outcome }

// `State.rules` says why each has a `kept_…` name and a `proved require`.
pub fn guard(before: State, after: State, edit tx: Tx) {
  is_desk = tx.role >= desk_role
  rounds_advance = after.rounds.all_changes(before.rounds, (_, earlier, saved) => {
    now = saved else return false
    was = earlier else return is_desk and now.status is :open and now.summary is none
    match (was.status, now.status) {
      (:open, :closed) => now == Round { ..was, closes_at: now.closes_at, status: :closed }
      (:closed, :settled) => now == Round { ..was, status: :settled, summary: now.summary }
      else => now == was
    }
  })

  kept_rounds_advance =
    tx.keeps_rule("a round opens, closes and is settled, once each", rounds_advance)
  proved require kept_rounds_advance

  // Closing unseals the offers.
  closes_on_time = after.rounds.all_changes(before.rounds, (_, earlier, _) => {
    was = earlier else return true
    is_desk or was.status is not :open or tx.now >= was.closes_at
  })

  kept_closes_on_time = tx.keeps_rule("only the desk closes a round early", closes_on_time)
  proved require kept_closes_on_time

  true_results = after.outcomes.all_changes(before.outcomes, (key, earlier, saved) => {
    earlier is none
      and settles(before, after, key.round)
      and before.offers.has(key)
      and (saved != some(:won) or is_given(after, key))
  })

  kept_true_results =
    tx.keeps_rule("results are saved once, and each winner gets their upgrade", true_results)
  proved require kept_true_results

  is_complete = after.rounds.all_changes(before.rounds, (id, _, _) => {
    not settles(before, after, id)
      or after.offers.all_with_key(it => it.round, id).keys().all(key => after.outcomes.has(key))
  })

  kept_is_complete = tx.keeps_rule("a settled round has a result for every offer", is_complete)
  proved require kept_is_complete

  adds_up = after.rounds.all_changes(before.rounds, (id, _, saved) => {
    if not settles(before, after, id) { return true }
    summary = saved?.summary else return false
    summary.offers == after.offers.count_by(it => it.round, id)
      and i128(summary.upgrades) == after.outcomes.total_change(before.outcomes, Outcome.wins)
      and i128(summary.total.units)
        == after.bookings.total_change(before.bookings, Booking.cents_owed)
  })

  kept_adds_up = tx.keeps_rule("a round's summary matches its offers and its winners", adds_up)
  proved require kept_adds_up

  chains_stay = after.chains.all_changes(before.chains, ((round, _), earlier, _) => {
    earlier is none and settles(before, after, round)
  })

  nights_stay = after.blocked_nights.all_changes(before.blocked_nights, (key, earlier, _) => {
    earlier is none and settles(before, after, key.0)
  })

  kept_report =
    tx.keeps_rule("a round's report is saved as it's settled", chains_stay and nights_stay)
  proved require kept_report
}

// Whether this is the change that settles the round.
fn settles(before: State, after: State, round: Str) -> Bool {
  before.rounds.get(round)?.status is some(:closed)
    and after.rounds.get(round)?.status is some(:settled)
}

// The booking's earlier holder may have made an offer for the same room type, so this tests the
// guest.
fn is_given(state: State, key: OfferKey) -> Bool {
  booking = state.bookings.get(key.booking) else return false
  upgrade = booking.upgrade else return false
  booking.is_held_by(key.guest) and upgrade.round == key.round and upgrade.to == key.to
}
