// Settles a closed round, by turning its offers into an auction and saving who won.
import server/http
import server/jobs
import server/saved_state { Tx }
import ./access
import ./auction { Allocation, Auction, Bid, Slot }
import ./hotel { Day, day_of }
import ./state { database, OfferKey, Round, State }
import ./upgrades { Offer, Outcome, Reason }

// Each job holds a round's id.
data Settlements {}
Settlements is jobs.Queue { name = "settlements" }

const job_options = jobs.Options { give_up: :not_ever, max_concurrent: 1 }

pub fn add_job(edit router: http.Router<Text>) {
  router.background(() => {
    Settlements {}.run(
      database,
      :exact,
      _ => (),
      (state, tx, id, _) => settle(edit state, tx, id),
      job_options,
    )
  })
}

pub fn schedule(edit tx: Tx, round: Str) { Settlements {}.add(edit tx, round, round) }

// A round's offers as they stand. `entered` has the offer behind each of the auction's bids.
data Entries {
  auction: Frozen<Auction>,
  entered: List<(OfferKey, Offer)>,
  excluded: List<(OfferKey, Reason)>,
}

// The desk may have changed the booking or the room types since the offer was made.
fn exclusion(state: State, key: OfferKey, offer: Offer, today: Day) -> Reason? {
  booking = state.bookings.get(key.booking) else return :booking_changed
  if not offer.is_for(booking, key.guest) { return :booking_changed }
  state.obstacle(booking, key.to, today)
}

fn entries_for(state: State, round: Str, today: Day) -> Entries {
  var entered = List<(OfferKey, Offer)>(), excluded = List<(OfferKey, Reason)>()
  for (key, stored) in state.offers.all_with_key(it => it.round, round).to_list() {
    offer = access.unsealed(state, key, stored) else panic("a round closes before it's settled")
    match exclusion(state, key, offer, today) {
      some(reason) => excluded.push((key, reason))
      none => entered.push((key, offer))
    }
  }

  entered.sort_by(((_, offer)) => offer.sequence[..])
  Entries { auction: Frozen.of(auction_of(state, entered)), entered, excluded }
}

fn auction_of(state: State, offers: [(OfferKey, Offer)]) -> Auction {
  var type_numbers = Map<Text, Int>(), booking_numbers = Map<Text, Int>()
  for number, code in state.room_types_by_rank() { type_numbers[code] = number }

  var bids = List<Bid>(), spare = Map<Slot, Int>()
  for (key, offer) in offers {
    next_number = booking_numbers.size
    booking: Int = booking_numbers.get_or_insert(key.booking, next_number)
    (from, to) = (type_numbers[offer.from], type_numbers[key.to])
    bids.push(Bid { booking, from, to, stay: offer.stay, cents: offer.total().units })
    for night in offer.stay.check_in..offer.stay.check_out {
      slot = Slot { room_type: to, night }
      if not spare.has(slot) { spare[slot] = state.spare(key.to, night) }
    }
  }

  Auction { bids, spare }
}

fn outcome_of(allocation: Allocation, winners: Set<Bid>, bid: Bid) -> Outcome {
  if winners.has(bid) { return :won }
  reason: Reason = if allocation.is_upgraded(bid.booking) { :other_offer_won } else { :no_room }
  :lost(reason, allocation.full_nights(bid))
}

fn settle(edit state: State, tx: Tx, round: Str) {
  entries = entries_for(state, round, day_of(tx.now))
  allocation = auction.allocate(entries.auction, entries.entered.map(_ => false))
  winners = Set.of(allocation.winners)
  for i, (key, offer) in entries.entered {
    outcome = outcome_of(allocation, winners, entries.auction.bids[i])
    if outcome is :won {
      booking = state.bookings.get(key.booking) else panic("an entered offer has a booking")
      state.bookings.put(key.booking, upgrades.award(booking, round, key.to, offer))
    }

    state.outcomes.insert(key, outcome)
  }

  for (key, reason) in entries.excluded { state.outcomes.insert(key, :lost(reason, [])) }

  state.rounds.put(round, Round { ..state.round(round), status: :settled })
}
