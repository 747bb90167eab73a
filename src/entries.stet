// Turns a closed round's stored offers, stock and bookings into an auction.
import ./access
import ./auction { Auction, Bid, Slot }
import ./hotel { Day }
import ./state { OfferKey, State, max_count }
import ./upgrades { Offer, Reason }

pub data Entry { key: OfferKey, offer: Offer }

// A round's offers as they stand. `entered` has the offer behind each of the auction's bids.
pub data Entries {
  auction: Frozen<Auction>,
  entered: List<Entry>,
  excluded: List<(OfferKey, Reason)>,
}

// Whether this offer may win if there's room. It's for the booking as that is now, which has no
// upgrade and hasn't begun, and for a better room type that has every required feature.
pub spec fn may_win(state: State, key: OfferKey, today: Int) -> Bool {
  offer = access.offer_at(state, key) else return false
  booking = state.bookings.row(key.booking) else return false
  booked = state.room_types.row(booking.room_type) else return false
  wanted = state.room_types.row(key.to) else return false
  (booking.holder is :member(guest) and guest == key.guest)
    and booking.room_type == offer.from
    and booking.stay == offer.stay
    and booking.upgrade is none
    and today < booking.stay.check_in
    and wanted.rank > booked.rank
    and every feature in booking.requires { wanted.features.has(feature) }
}

// Whether each bid is its entry with numbers for names, and has the true count of spare rooms for
// each of its nights.
pub spec fn stands_for(bidding: Auction, entered: [Entry], state: State) -> Bool {
  bidding.bids.size == entered.size
    and (every i in 0..entered.size {
      bidding.bids[i].stay == entered[i].offer.stay
        and bidding.bids[i].cents == entered[i].offer.total().units
        and has_true_counts(bidding.spare, bidding.bids[i], entered[i].key.to, state)
    })
    and every i in 0..entered.size {
      every j in 0..entered.size {
        are_named_alike(bidding.bids[i], bidding.bids[j], entered[i], entered[j])
      }
    }
}

pub spec fn has_true_counts(spare: Map<Slot, Int>, bid: Bid, code: Text, state: State) -> Bool {
  every night in bid.stay.check_in..bid.stay.check_out {
    spare.get(Slot { room_type: bid.to, night }) is some(rooms)
      and rooms == state.unheld_rooms(code, night) - min(state.sleepers(code, night), max_count)
  }
}

// Whether two bids have the same numbers just where their entries have the same names.
pub spec fn are_named_alike(bid: Bid, other_bid: Bid, entry: Entry, other: Entry) -> Bool {
  (bid.booking == other_bid.booking) == (entry.key.booking == other.key.booking)
    and (bid.to == other_bid.to) == (entry.key.to == other.key.to)
    and (bid.to == other_bid.from) == (entry.key.to == other.offer.from)
}

pub spec fn is_entered(state: State, round: Str, today: Int, entry: Entry) -> Bool {
  entry.key.round == round
    and access.offer_at(state, entry.key) == some(entry.offer)
    and may_win(state, entry.key, today)
}

pub spec fn is_excluded(state: State, round: Str, today: Int, key: OfferKey) -> Bool {
  key.round == round and state.offers.row(key) is not none and not may_win(state, key, today)
}

pub fn entries_for(state: State, round: Str, today: Day) -> Entries {
  claim stands_for(result.auction, result.entered, state)
  claim every entry in result.entered { is_entered(state, round, today, entry) }
  claim every (key, _) in result.excluded { is_excluded(state, round, today, key) }
  claim every key: OfferKey {
    if key.round == round and state.offers.row(key) is not none {
      result.entered.any(it => it.key == key) or result.excluded.any(it => it.0 == key)
    }
  }

  claim result.entered.size + result.excluded.size == state.offers.count_by(it => it.round, round)

  var entered = List<Entry>(), excluded = List<(OfferKey, Reason)>()
  keys = state.offers.all_with_key(it => it.round, round).keys()
  prove every key: OfferKey {
    keys.has(key) == (key.round == round and state.offers.row(key) is not none)
  }

  for done, key in keys {
    invariant every entry in entered { is_entered(state, round, today, entry) }
    invariant every (other, _) in excluded { is_excluded(state, round, today, other) }
    invariant every i in 0..done {
      entered.any(it => it.key == keys[i]) or excluded.any(it => it.0 == keys[i])
    }

    invariant entered.size + excluded.size == done

    stored = state.offers.get(key) else panic("an index has only rows that are there")
    offer = access.unsealed(state, key, stored) else panic("a round closes before it's settled")
    match exclusion(state, key, offer, today) {
      some(reason) => excluded.push((key, reason))
      none => entered.push(Entry { key, offer })
    }
  }

  entered.sort_by(entry => entry.offer.sequence[..])
  Entries { auction: Frozen.of(auction_of(state, entered)), entered, excluded }
}

// The desk may have changed the booking or the room types since the offer was made.
fn exclusion(state: State, key: OfferKey, offer: Offer, today: Day) -> Reason? {
  claim if access.offer_at(state, key) == some(offer) {
    (result is none) == may_win(state, key, today)
  }

  booking = state.bookings.get(key.booking) else return :booking_changed
  if not offer.is_for(booking, key.guest) { return :booking_changed }
  state.obstacle(booking, key.to, today)
}

fn auction_of(state: State, entered: [Entry]) -> Auction {
  claim stands_for(result, entered, state)

  codes = state.room_types_by_rank()
  type_numbers = numbered(codes)
  references = entered.map(entry => entry.key.booking)
  booking_numbers = numbered(references)
  var bids = List<Bid>()
  for done, Entry { key, offer } in entered {
    invariant bids.size == done
    invariant every i in 0..done {
      bids[i].stay == entered[i].offer.stay
        and bids[i].cents == entered[i].offer.total().units
        and booking_numbers.get(entered[i].key.booking) == some(bids[i].booking)
        and type_numbers.get(entered[i].offer.from) == some(bids[i].from)
        and type_numbers.get(entered[i].key.to) == some(bids[i].to)
    }

    (from, to) = (type_numbers[offer.from], type_numbers[key.to])
    booking = booking_numbers[key.booking]
    bids.push(Bid { booking, from, to, stay: offer.stay, cents: offer.total().units })
  }

  Auction { spare: spare_rooms(state, codes, bids), bids }
}

// Gives each name a number, which no other name has.
fn numbered(names: [Text]) -> Map<Text, Int> {
  claim every name: Text {
    if result.get(name) is some(number) { names.get(number) == some(name) }
  }

  var numbers = Map<Text, Int>()
  for number, name in names { numbers[name] = number }

  numbers
}

// `codes` has each room type's code, under its number.
fn spare_rooms(state: State, codes: [Text], bids: [Bid]) -> Map<Slot, Int> {
  claim every bid in bids {
    codes.get(bid.to) is some(code) and has_true_counts(result, bid, code, state)
  }

  var spare = Map<Slot, Int>()
  for done, bid in bids {
    for night in bid.stay.check_in..bid.stay.check_out {
      invariant are_true(spare, codes, state)
      invariant every i in 0..done { has_nights(spare, bids[i], bids[i].stay.check_out) }
      invariant has_nights(spare, bid, night)

      slot = Slot { room_type: bid.to, night }
      if not spare.has(slot) { spare[slot] = state.spare(codes[bid.to], night) }
    }
  }

  spare
}

spec fn are_true(spare: Map<Slot, Int>, codes: [Text], state: State) -> Bool {
  every slot: Slot {
    if spare.get(slot) is some(rooms) {
      codes.get(slot.room_type) is some(code)
        and rooms
          == state.unheld_rooms(code, slot.night) - min(state.sleepers(code, slot.night), max_count)
    }
  }
}

spec fn has_nights(spare: Map<Slot, Int>, bid: Bid, end: Int) -> Bool {
  every night in bid.stay.check_in..min(end, bid.stay.check_out) {
    spare.has(Slot { room_type: bid.to, night })
  }
}
