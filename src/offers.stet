// The routes by which guests make, withdraw and follow their offers.
import error
import json { Json }
import time { Date }
import server/http { Request, Response, SignedIn }
import server/private_rows { Private }
import server/verbs { Verbs }
import ./access
import ./entries
import ./hotel { Code, Money, Nightly, Stay, date_of, day_of }
import ./paging { Paging }
import ./state { Charge, ChargeStatus, database, OfferKey, State }
import ./upgrades { Offer, Outcome }

// One change to the store settles all of a round's offers, so there can't be any number of them.
const max_offers_per_round = 5000
const max_nights_per_round = 50_000

pub fn add_routes(edit router: http.Router<Text>) {
  router.read("GET /bookings/:reference/upgrades", list_choices)
  router.write("PUT /bookings/:reference/offers/:room_type", place)
  router.write("DELETE /bookings/:reference/offers/:room_type", withdraw)
  router.read("GET /offers", list)
}

pub data ChargeView { status: ChargeStatus, owed: Money }

// Only the desk is shown `blocked_nights`, which would tell a guest how full the hotel is. Only a
// guest is shown `charge`, since a round's reports never change.
pub data OfferView {
  round: Text,
  booking: Text,
  from: Text,
  to: Text,
  check_in: Date,
  check_out: Date,
  nightly: Money,
  total: Money,
  status: Text,
  reason: Text?,
  blocked_nights: List<Date>? = none,
  charge: ChargeView? = none,
}

pub OfferView is Json

pub fn view(key: OfferKey, offer: Offer, outcome: Outcome?) -> OfferView {
  (status, reason): (Text, Text?) = match outcome {
    none => ("pending", none)
    some(:won) => ("won", none)
    some(:lost(why, _)) => ("lost", why.name)
  }

  OfferView {
    round: key.round,
    booking: key.booking,
    from: offer.from,
    to: key.to,
    check_in: date_of(offer.stay.check_in),
    check_out: date_of(offer.stay.check_out),
    nightly: offer.nightly,
    total: offer.total(),
    status,
    reason,
  }
}

// For the account that made the offer.
fn guest_view(state: State, key: OfferKey, offer: Offer) -> OfferView {
  // An offer shows a charge just if it won, and then it's the one for that win.
  claim (result.charge is not none) == (state.outcomes.row(key) is some(:won))
  claim if result.charge is some(shown) {
    state.charges.row((key.booking, key.round)) is some(charge)
      and shown.status == charge.status
      and shown.owed.units == charge.cents_due()
  }

  outcome = state.outcomes.get(key)
  var shown = view(key, offer, outcome)
  if outcome is some(:won) {
    charge = state.charge(key.booking, key.round)
    shown.charge = ChargeView { status: charge.status, owed: charge.owed() }
  }

  shown
}

// Returns the id and the closing time of the round that's taking offers for this stay.
fn open_round_for(state: State, stay: Stay, now: Moment) -> (Text, Moment)? {
  arrival = stay.check_in
  (id, round) = try state.unsettled_round(arrival, arrival)
  if round.takes_offers(now) { (id, round.closes_at) } else { none }
}

fn no_open_round() -> error.Error {
  error.conflict("no round is taking offers for this stay", code: "no_open_round")
}

data Choices is Json { closes_at: Moment, room_types: List<Text> }

// This leaves out how many rooms are free, since a full room type may still be won by a chain.
fn list_choices(guest: SignedIn<Text>, request: Request, reference: Code) -> Choices {
  now = Clock.now()
  database.read(request, state => {
    booking = access.own_booking(state, guest.id, reference)
    (_, closes_at) = open_round_for(state, booking.stay, now) else fail no_open_round()
    codes = state.room_types_by_rank()
    room_types = codes.filter(code => state.obstacle(booking, code, day_of(now)) is none)
    Choices { closes_at, room_types }
  })
}

data OfferForm is Json { nightly: Nightly }

fn place(
  guest: SignedIn<Text>,
  request: Request,
  reference: Code,
  room_type: Code,
  form: OfferForm,
) -> Response {
  // `save_offer` is given just what the request asked for.
  claim before save_offer(_, wanted, _, _) {
    wanted.booking == reference and wanted.to == room_type and wanted.nightly == form.nightly
  }

  database.write(request, guest, (state, tx) => {
    wanted = Wanted { guest: tx.user_id, booking: reference, to: room_type, nightly: form.nightly }
    placed = save_offer(edit state, wanted, tx.now, tx.new_id())
    http.json_of(if placed.is_new { 201 } else { 200 }, view(placed.key, placed.offer, none))
  })
}

data Wanted { guest: Text, booking: Text, to: Text, nightly: Nightly }
data Placed { key: OfferKey, offer: Offer, is_new: Bool }

// If this fails, its change has to fail too, since it may have saved the offer by then.
fn save_offer(edit state: State, wanted: Wanted, now: Moment, sequence: Str) -> Placed {
  // What's saved is the sum that the guest sent, for their own booking's stay.
  claim if succeeds {
    result.key == OfferKey {
      round: result.key.round,
      booking: wanted.booking,
      to: wanted.to,
      guest: wanted.guest,
    }
      and result.offer.nightly == wanted.nightly
      and access.offer_at(state, result.key) == some(result.offer)
      and entries.may_win(state, result.key, day_of(now))
  }

  booking = access.own_booking(state, wanted.guest, wanted.booking)
  if not state.room_types.has(wanted.to) { fail error.not_found() }
  (round, _) = open_round_for(state, booking.stay, now) else fail no_open_round()
  if state.obstacle(booking, wanted.to, day_of(now)) is some(found) { fail found.refusal() }

  key = OfferKey { round, booking: wanted.booking, to: wanted.to, guest: wanted.guest }
  is_new = not state.offers.has(key)
  offer = Offer { from: booking.room_type, stay: booking.stay, nightly: wanted.nightly, sequence }
  state.offers.put(key, Private(wanted.guest, offer))
  if is_overfull(state, round) {
    fail error.conflict("the round has too many offers", code: "round_full")
  }

  Placed { key, offer, is_new }
}

// A refusal tells a guest this much about the round's other offers, so it mustn't use their prices.
fn is_overfull(state: State, round: Str) -> Bool {
  state.offers.count_by(it => it.round, round) > max_offers_per_round
    or state.offers.sum_by(it => it.nights, round) > max_nights_per_round
}

// This goes by the guest's own offers and not by the booking, which the desk may have moved to
// other dates or canceled.
fn withdraw(guest: SignedIn<Text>, request: Request, reference: Code, room_type: Code) -> Response {
  database.write(request, guest, (state, tx) => {
    var has_withdrawn = false, is_too_late = false
    for key in state.offers.all_with_key(it => it.guest, tx.user_id).keys() {
      if key.booking != reference or key.to != room_type { continue }
      if state.round(key.round).takes_offers(tx.now) {
        state.offers.remove(key)
        has_withdrawn = true
      } else if still_binds(state, key) {
        is_too_late = true
      }
    }

    if has_withdrawn { return http.empty(204) }
    if is_too_late {
      fail error.conflict("the round has closed", code: "no_open_round")
    }

    fail error.not_found()
  })
}

// Whether an offer awaits its result, or won and its charge is due.
fn still_binds(state: State, key: OfferKey) -> Bool {
  outcome = state.outcomes.get(key) else return true
  outcome is :won and state.charge(key.booking, key.round).status is :due
}

pub data OfferPage { offers: List<OfferView>, next: Text? }
pub OfferPage is Json

fn list(guest: SignedIn<Text>, request: Request, paging: Paging) -> OfferPage {
  database.read(request, state => {
    own = state.offers.all_with_key(it => it.guest, guest.id).reversed()
    page = own.page(paging.cursor, paging.limit, (key, sealed_offer) => {
      guest_view(state, key, try access.own_offer(guest, sealed_offer))
    })

    OfferPage { offers: page.items, next: page.next }
  })
}
