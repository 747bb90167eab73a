// Settles a closed round, by turning its offers into an auction and saving who won.
//
// The search may take many seconds, so it runs first, while the desk goes on working. Then a single
// change hands out the rooms as they are by that time, and saves all of the results.
import cores
import tasks
import time { Date }
import server/http
import server/jobs
import server/saved_state { Tx }
import ./access
import ./auction { Allocation }
import ./awards { has_room, is_full }
import ./chains
import ./charges
import ./entries { Entries, Entry, entries_for, may_win }
import ./fairness
import ./hotel { Booking, Day, Money, Upgrade, date_of, day_of }
import ./search
import ./state { BlockedNight, Chain, database, FreedRoom, Move, OfferKey, Round, State, Summary }
import ./upgrades { Outcome }

// Each job holds a round's id.
data Settlements {}
Settlements is jobs.Queue { name = "settlements" }

// The search limits its own work, so these limits only have to allow for a slow machine.
const job_options = jobs.Options {
  give_up: :not_ever,
  max_concurrent: 1,
  try_timeout: 30m,
  limits: tasks.Limits { cpu: :total(10m) },
}

pub fn add_job(edit router: http.Router<Text>) {
  router.background(() => Settlements {}.run(database, :exact, make_plan, settle, job_options))
}

pub fn schedule(edit tx: Tx, round: Str) { Settlements {}.add(edit tx, round, round) }

fn outcome_of(allocation: Allocation, at: Size) -> Outcome {
  claim (result is :won) == allocation.has_won[at]

  if allocation.has_won[at] { return :won }
  bid = allocation.auction.bids[at]
  winner =
    allocation.winner_of.get(bid.booking) else return :lost(:no_room, allocation.full_nights(bid))
  if allocation.auction.bids[winner].cents >= bid.cents { return :lost(:other_offer_won, []) }
  :lost(:other_offer_won, allocation.full_nights(bid))
}

// The offers that the search would have win, and the round as it saw it. The auction alone
// wouldn't show every change, since it's the same when an equal offer takes another's place.
data Plan { searched: Entries, favored: Set<OfferKey>, is_best: Bool }

fn make_plan(job: jobs.Job<Text>) -> Plan {
  offers = entries_for(database.state(), job.value, day_of(Clock.now()))
  cores.compute(() => plan_for(offers)) else fail jobs.again_in(1s)
}

fn plan_for(offers: Entries) -> Plan {
  proposal = search.propose(offers.auction)
  var favored = Set<OfferKey>()
  for i, entry in offers.entered {
    if proposal.is_favored[i] { favored.add(entry.key) }
  }

  Plan { searched: offers, favored, is_best: proposal.is_best }
}

// Whether the booking has just won an offer that it could, and there's room for it on every night.
// It has that offer's room type and price, and nothing else about it has changed.
spec fn has_just_won(
  before: State,
  after: State,
  round: Text,
  today: Int,
  reference: Text,
) -> Bool {
  was = before.bookings.row(reference) else return false
  now = after.bookings.row(reference) else return false
  upgrade = now.upgrade else return false
  :member(guest) = was.holder else return false
  key = OfferKey { round, booking: reference, to: upgrade.to, guest }
  offer = access.offer_at(before, key) else return false
  may_win(before, key, today)
    and now == Booking { ..was, upgrade: Upgrade { round, to: key.to, nightly: offer.nightly } }
    and has_room(after, key.to, was.stay)
    and before.outcomes.row(key) is none
    and after.outcomes.row(key) is some(:won)
}

// Whether this offer has just been given a result, and was told that it won only if it did.
spec fn has_new_result(before: State, after: State, key: OfferKey) -> Bool {
  outcome = after.outcomes.row(key) else return false
  if before.outcomes.row(key) is not none { return false }
  if outcome is not :won { return true }
  booking = after.bookings.row(key.booking) else return false
  (booking.holder is :member(guest) and guest == key.guest)
    and (booking.upgrade is some(given) and given.round == key.round and given.to == key.to)
}

// Whether the offer's booking has an upgrade, or the room type that it wants is full on some night.
spec fn is_upgraded_or_blocked(state: State, key: OfferKey) -> Bool {
  booking = state.bookings.row(key.booking) else return false
  booking.upgrade is not none or is_full(state, key.to, booking.stay)
}

// Whether the booking has an upgrade from this round, and a charge for it that's due in full.
spec fn is_charged(state: State, reference: Text, round: Text) -> Bool {
  booking = state.bookings.row(reference) else return false
  charge = state.charges.row((reference, round)) else return false
  booking.upgrade == some(Upgrade { round, to: charge.to, nightly: charge.nightly })
    and charge.stay == booking.stay
    and charge.status is :due
}

spec fn adds_chains(before: State, after: State, round: Str) -> Bool {
  every key: (Text, Int) {
    identical(after.chains.row(key), before.chains.row(key))
      or (key.0 == round and before.chains.row(key) is none)
  }
}

spec fn adds_blocked_nights(before: State, after: State, round: Str) -> Bool {
  every key: (Text, Date, Text) {
    identical(after.blocked_nights.row(key), before.blocked_nights.row(key))
      or (key.0 == round and before.blocked_nights.row(key) is none)
  }
}

fn settle(edit state: State, edit tx: Tx, round: Str, plan: Plan) {
  save_results(edit state, round, day_of(tx.now), plan)
}

// `State.rules` is proved from these claims. They hold for any plan, since the search only
// proposes.
fn save_results(edit state: State, round: Text, today: Day, plan: Plan) {
  claim terminates

  // No room type gains a guest on any night, unless all its guests fit in rooms that aren't held.
  claim every code: Text {
    every night: Int {
      state.sleepers(code, night)
        <= max((old state).sleepers(code, night), state.unheld_rooms(code, night))
    }
  }

  // Every booking is as it was, unless it has won.
  claim every reference: Text {
    identical(state.bookings.row(reference), (old state).bookings.row(reference))
      or has_just_won(old state, state, round, today, reference)
  }

  // Nobody who could win is turned down while there's room for them.
  claim every key: OfferKey {
    if key.round == round and may_win(old state, key, today) { is_upgraded_or_blocked(state, key) }
  }

  // Each of the round's offers gets a result, and no other result changes.
  claim every key: OfferKey {
    if key.round == round and (old state).offers.row(key) is not none {
      has_new_result(old state, state, key)
    } else {
      identical(state.outcomes.row(key), (old state).outcomes.row(key))
    }
  }

  // Each winner gets a charge, and no other charge changes.
  claim every reference: Text {
    identical(state.bookings.row(reference), (old state).bookings.row(reference))
      or is_charged(state, reference, round)
  }

  claim every key: (Text, Text) {
    identical(state.charges.row(key), (old state).charges.row(key))
      or (key.1 == round
        and (old state).charges.row(key) is none
        and is_charged(state, key.0, round))
  }

  // The round goes from closed to settled, with a summary of what was saved.
  claim state.rounds.differs_only_at((old state).rounds, round)
  claim (old state).rounds.row(round) is some(was)
    and was.status is :closed
    and state.rounds.row(round) is some(now)
    and now.summary is some(summary)
    and now == Round { ..was, status: :settled, summary }
    and summary.offers == state.offers.count_by(it => it.round, round)
    and state.outcomes.sum_change((old state).outcomes, Outcome.wins) == some(summary.upgrades)
    and state.bookings.sum_change((old state).bookings, Booking.cents_owed)
      == some(summary.total.units)

  // Only this round's report is added to.
  claim adds_chains(old state, state, round) and adds_blocked_nights(old state, state, round)

  closed = state.round(round)
  if closed.status is not :closed { panic("a round is settled once, after it has closed") }
  offers = entries_for(state, round, today)
  allocation = fairness.allocate(offers.auction, offers.entered.map(it => plan.favored.has(it.key)))
  spec before = state
  spec entered = offers.entered
  awards.save(edit state, offers.entered, allocation)
  spec awarded = state
  outcomes = List.filled_by(offers.entered.size, i => outcome_of(allocation, i))
  save_outcomes(edit state, offers, outcomes)
  save_charges(edit state, offers.entered, allocation)
  save_chains(edit state, round, offers.entered, allocation)
  save_blocked_nights(edit state, round, offers.entered, outcomes)
  summary = Summary {
    offers: offers.entered.size + offers.excluded.size,
    upgrades: outcomes.sum(Outcome.wins),
    total: Money.units(allocation.cents()),
    is_best: plan.is_best and plan.searched == offers,
  }

  state.rounds.put(round, Round { ..closed, status: :settled, summary })
  prove every code: Text {
    every night: Int {
      state.sleepers(code, night) == awarded.sleepers(code, night)
        and state.unheld_rooms(code, night) == awarded.unheld_rooms(code, night)
    }
  }

  prove every i in 0..entered.size { (outcomes[i] is :won) == allocation.has_won[i] }
  prove every i in 0..entered.size {
    if allocation.has_won[i] { has_room(state, entered[i].key.to, entered[i].offer.stay) }
  }

  prove every i in 0..entered.size {
    if allocation.has_won[i] {
      has_just_won(before, state, round, today, entered[i].key.booking)
    }
  }

  prove every i in 0..entered.size { has_new_result(before, state, entered[i].key) }
  prove every (key, _) in offers.excluded { has_new_result(before, state, key) }
  prove every i in 0..entered.size { is_upgraded_or_blocked(state, entered[i].key) }
}

// `outcomes` has one for each entered offer.
fn save_outcomes(edit state: State, offers: Entries, outcomes: [Outcome]) {
  require outcomes.size == offers.entered.size
  claim identical(state, State { ..old state, outcomes: state.outcomes })
  claim every (key, _) in offers.excluded {
    (old state).outcomes.row(key) is none and state.outcomes.row(key) is some(:lost(_, _))
  }

  claim every i, entry in offers.entered {
    (old state).outcomes.row(entry.key) is none
      and identical(state.outcomes.row(entry.key), some(outcomes[i]))
  }

  claim every key: OfferKey {
    identical(state.outcomes.row(key), (old state).outcomes.row(key))
      or offers.entered.any(it => it.key == key)
      or offers.excluded.any(it => it.0 == key)
  }

  claim state.outcomes.sum_change((old state).outcomes, Outcome.wins)
    == some(outcomes.sum(Outcome.wins))

  for (key, reason) in offers.excluded { state.outcomes.insert(key, :lost(reason, [])) }

  for i, entry in offers.entered {
    invariant every key: OfferKey {
      (old state).outcomes.row(key) is none or state.outcomes.row(key) is not none
    }

    state.outcomes.insert(entry.key, outcomes[i])
  }
}

spec fn has_charge(state: State, entry: Entry) -> Bool {
  charge = state.charges.row((entry.key.booking, entry.key.round)) else return false
  charge.to == entry.key.to
    and charge.nightly == entry.offer.nightly
    and charge.stay == entry.offer.stay
    and charge.status is :due
}

fn save_charges(edit state: State, entered: [Entry], allocation: Allocation) {
  claim identical(state, State { ..old state, charges: state.charges })
  claim every i in 0..entered.size {
    if allocation.has_won[i] { has_charge(state, entered[i]) }
  }

  claim every key: (Text, Text) {
    identical(state.charges.row(key), (old state).charges.row(key))
      or ((old state).charges.row(key) is none and any i in 0..entered.size {
        allocation.has_won[i] and key == (entered[i].key.booking, entered[i].key.round)
      })
  }

  for i, Entry { key, offer } in entered {
    if allocation.has_won[i] {
      charges.add(edit state, key, offer.nightly, offer.stay, :due)
    }
  }
}

fn save_chains(edit state: State, round: Str, entered: [Entry], allocation: Allocation) {
  claim adds_chains(old state, state, round)

  var won = List<OfferKey>()
  for i, entry in entered {
    if allocation.has_won[i] { won.push(entry.key) }
  }

  for number, links in chains.find_chains(allocation.auction, allocation.winners()) {
    moves = links.map(link => {
      takes =
        link.handovers.map(it => FreedRoom { booking: won[it.giver].booking, nights: it.nights })
      Move { offer: won[link.winner], takes }
    })

    state.chains.insert((round, number), Chain { moves })
  }
}

fn save_blocked_nights(edit state: State, round: Str, entered: [Entry], outcomes: [Outcome]) {
  claim adds_blocked_nights(old state, state, round)

  var blocked = Map<(Text, Day), Int>()
  for i, outcome in outcomes {
    :lost(_, nights) = outcome else continue
    for night in nights { blocked.increment((entered[i].key.to, night)) }
  }

  for (code, night), offers_blocked in blocked {
    (stock, booked) = (state.stock(code, night), state.booked(code, night))
    row = BlockedNight { stock, booked, offers_blocked }
    state.blocked_nights.insert((round, date_of(night), code), row)
  }
}
