// Settles a closed round, by turning its offers into an auction and saving who won.
//
// The search may take many seconds, so it runs first, while the desk goes on working. Then a single
// change hands out the rooms as they are by that time, and saves all of the results.
import cores
import tasks
import server/http
import server/jobs
import server/saved_state { Tx }
import ./auction { Allocation, Auction, Bid, Slot }
import ./chains
import ./entries { Entries, Entry, entries_for }
import ./fairness
import ./hotel { Day, Money, date_of, day_of }
import ./search
import ./state { BlockedNight, Chain, database, FreedRoom, Move, OfferKey, Round, State, Summary }
import ./upgrades { Offer, Outcome, Reason }

// Each job holds a round's id.
data Settlements {}
Settlements is jobs.Queue { name = "settlements" }

// The search limits its own work, so these limits only have to allow for a slow machine.
const job_options = jobs.Options {
  give_up: :not_ever,
  max_concurrent: 1,
  try_timeout: 30m,
  limits: tasks.Limits { cpu: :total(10m) },
}

pub fn add_job(edit router: http.Router<Text>) {
  router.background(() => Settlements {}.run(database, :exact, make_plan, settle, job_options))
}

pub fn schedule(edit tx: Tx, round: Str) { Settlements {}.add(edit tx, round, round) }

fn outcome_of(allocation: Allocation, at: Size) -> Outcome {
  if allocation.has_won[at] { return :won }
  bid = allocation.auction.bids[at]
  winner =
    allocation.winner_of.get(bid.booking) else return :lost(:no_room, allocation.full_nights(bid))
  if allocation.auction.bids[winner].cents >= bid.cents { return :lost(:other_offer_won, []) }
  :lost(:other_offer_won, allocation.full_nights(bid))
}

// The offers that the search would have win, and the auction that it saw.
data Plan { searched: Frozen<Auction>, favored: Set<OfferKey>, is_best: Bool }

fn make_plan(job: jobs.Job<Text>) -> Plan {
  offers = entries_for(database.state(), job.value, day_of(Clock.now()))
  cores.compute(() => plan_for(offers)) else fail jobs.again_in(1s)
}

fn plan_for(offers: Entries) -> Plan {
  proposal = search.propose(offers.auction)
  var favored = Set<OfferKey>()
  for i, entry in offers.entered {
    if proposal.is_favored[i] { favored.add(entry.key) }
  }

  Plan { searched: offers.auction, favored, is_best: proposal.is_best }
}

fn settle(edit state: State, edit tx: Tx, round: Str, plan: Plan) {
  offers = entries_for(state, round, day_of(tx.now))
  allocation = fairness.allocate(offers.auction, offers.entered.map(it => plan.favored.has(it.key)))
  for (key, reason) in offers.excluded { state.outcomes.insert(key, :lost(reason, [])) }

  var won = List<(OfferKey, Bid)>(), blocked = Map<(Text, Day), Int>()
  for i, Entry { key, offer } in offers.entered {
    outcome = outcome_of(allocation, i)
    state.outcomes.insert(key, outcome)
    match outcome {
      :won => {
        booking = state.bookings.get(key.booking) else panic("an entered offer has a booking")
        state.bookings.put(key.booking, upgrades.award(booking, round, key.to, offer))
        won.push((key, offers.auction.bids[i]))
      }
      :lost(_, nights) => for night in nights { blocked.increment((key.to, night)) }
    }
  }

  save_chains(edit state, round, offers.auction, won)
  for (code, night), offers_blocked in blocked {
    (stock, booked) = (state.stock(code, night), state.booked(code, night))
    row = BlockedNight { stock, booked, offers_blocked }
    state.blocked_nights.insert((round, date_of(night), code), row)
  }

  count = offers.entered.size + offers.excluded.size
  is_best = plan.is_best and plan.searched == offers.auction
  summary = Summary {
    offers: count,
    upgrades: won.size,
    total: Money.units(allocation.cents()),
    is_best,
  }

  state.rounds.put(round, Round { ..state.round(round), status: :settled, summary })
}

fn save_chains(edit state: State, round: Str, bidding: Auction, won: [(OfferKey, Bid)]) {
  for number, links in chains.find_chains(bidding, won.map(((_, bid)) => bid)) {
    moves = links.map(link => {
      takes =
        link.handovers.map(it => FreedRoom { booking: won[it.giver].0.booking, nights: it.nights })
      Move { offer: won[link.winner].0, takes }
    })

    state.chains.insert((round, number), Chain { moves })
  }
}
