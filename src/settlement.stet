// Settles a closed round, by turning its offers into an auction and saving who won.
//
// The search may take many seconds, so it runs first, while the desk goes on working. Then a single
// change hands out the rooms as they are by that time, and saves all of the results.
import cores
import tasks
import server/http
import server/jobs
import server/saved_state { Tx }
import ./access
import ./auction { Allocation, Auction, Bid, Slot }
import ./chains
import ./fairness
import ./hotel { Day, Money, date_of, day_of }
import ./search
import ./state { BlockedNight, Chain, database, FreedRoom, Move, OfferKey, Round, State, Summary }
import ./upgrades { Offer, Outcome, Reason }

// Each job holds a round's id.
data Settlements {}
Settlements is jobs.Queue { name = "settlements" }

// The search limits its own work, so these limits only have to allow for a slow machine.
const job_options = jobs.Options {
  give_up: :not_ever,
  max_concurrent: 1,
  try_timeout: 30m,
  limits: tasks.Limits { cpu: :total(10m) },
}

pub fn add_job(edit router: http.Router<Text>) {
  router.background(() => Settlements {}.run(database, :exact, make_plan, settle, job_options))
}

pub fn schedule(edit tx: Tx, round: Str) { Settlements {}.add(edit tx, round, round) }

// A round's offers as they stand. `entered` has the offer behind each of the auction's bids.
data Entries {
  auction: Frozen<Auction>,
  entered: List<(OfferKey, Offer)>,
  excluded: List<(OfferKey, Reason)>,
}

// The desk may have changed the booking or the room types since the offer was made.
fn exclusion(state: State, key: OfferKey, offer: Offer, today: Day) -> Reason? {
  booking = state.bookings.get(key.booking) else return :booking_changed
  if not offer.is_for(booking, key.guest) { return :booking_changed }
  state.obstacle(booking, key.to, today)
}

fn entries_for(state: State, round: Str, today: Day) -> Entries {
  var entered = List<(OfferKey, Offer)>(), excluded = List<(OfferKey, Reason)>()
  for (key, stored) in state.offers.all_with_key(it => it.round, round).to_list() {
    offer = access.unsealed(state, key, stored) else panic("a round closes before it's settled")
    match exclusion(state, key, offer, today) {
      some(reason) => excluded.push((key, reason))
      none => entered.push((key, offer))
    }
  }

  entered.sort_by(((_, offer)) => offer.sequence[..])
  Entries { auction: Frozen.of(auction_of(state, entered)), entered, excluded }
}

fn auction_of(state: State, offers: [(OfferKey, Offer)]) -> Auction {
  var type_numbers = Map<Text, Int>(), booking_numbers = Map<Text, Int>()
  for number, code in state.room_types_by_rank() { type_numbers[code] = number }

  var bids = List<Bid>(), spare = Map<Slot, Int>()
  for (key, offer) in offers {
    next_number = booking_numbers.size
    booking: Int = booking_numbers.get_or_insert(key.booking, next_number)
    (from, to) = (type_numbers[offer.from], type_numbers[key.to])
    bids.push(Bid { booking, from, to, stay: offer.stay, cents: offer.total().units })
    for night in offer.stay.check_in..offer.stay.check_out {
      slot = Slot { room_type: to, night }
      if not spare.has(slot) { spare[slot] = state.spare(key.to, night) }
    }
  }

  Auction { bids, spare }
}

fn outcome_of(allocation: Allocation, at: Size) -> Outcome {
  if allocation.has_won[at] { return :won }
  bid = allocation.auction.bids[at]
  winner =
    allocation.winner_of.get(bid.booking) else return :lost(:no_room, allocation.full_nights(bid))
  if allocation.auction.bids[winner].cents >= bid.cents { return :lost(:other_offer_won, []) }
  :lost(:other_offer_won, allocation.full_nights(bid))
}

// The offers that the search would have win, and the auction that it saw.
data Plan { searched: Frozen<Auction>, favored: Set<OfferKey>, is_best: Bool }

fn make_plan(job: jobs.Job<Text>) -> Plan {
  entries = entries_for(database.state(), job.value, day_of(Clock.now()))
  cores.compute(() => plan_for(entries)) else fail jobs.again_in(1s)
}

fn plan_for(entries: Entries) -> Plan {
  proposal = search.propose(entries.auction)
  var favored = Set<OfferKey>()
  for i, (key, _) in entries.entered {
    if proposal.is_favored[i] { favored.add(key) }
  }

  Plan { searched: entries.auction, favored, is_best: proposal.is_best }
}

fn settle(edit state: State, edit tx: Tx, round: Str, plan: Plan) {
  entries = entries_for(state, round, day_of(tx.now))
  allocation =
    fairness.allocate(entries.auction, entries.entered.map(((key, _)) => plan.favored.has(key)))
  for (key, reason) in entries.excluded { state.outcomes.insert(key, :lost(reason, [])) }

  var won = List<(OfferKey, Bid)>(), blocked = Map<(Text, Day), Int>()
  for i, (key, offer) in entries.entered {
    outcome = outcome_of(allocation, i)
    state.outcomes.insert(key, outcome)
    match outcome {
      :won => {
        booking = state.bookings.get(key.booking) else panic("an entered offer has a booking")
        state.bookings.put(key.booking, upgrades.award(booking, round, key.to, offer))
        won.push((key, entries.auction.bids[i]))
      }
      :lost(_, nights) => for night in nights { blocked.increment((key.to, night)) }
    }
  }

  save_chains(edit state, round, entries.auction, won)
  for (code, night), offers_blocked in blocked {
    (stock, booked) = (state.stock(code, night), state.booked(code, night))
    row = BlockedNight { stock, booked, offers_blocked }
    state.blocked_nights.insert((round, date_of(night), code), row)
  }

  offers = entries.entered.size + entries.excluded.size
  is_best = plan.is_best and plan.searched == entries.auction
  summary = Summary { offers, upgrades: won.size, total: Money.units(allocation.cents()), is_best }
  state.rounds.put(round, Round { ..state.round(round), status: :settled, summary })
}

fn save_chains(edit state: State, round: Str, bidding: Auction, won: [(OfferKey, Bid)]) {
  for number, links in chains.find_chains(bidding, won.map(((_, bid)) => bid)) {
    moves = links.map(link => {
      takes =
        link.handovers.map(it => FreedRoom { booking: won[it.giver].0.booking, nights: it.nights })
      Move { offer: won[link.winner].0, takes }
    })

    state.chains.insert((round, number), Chain { moves })
  }
}
