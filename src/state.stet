// The stored data, and the rules that every change to it has to pass.
part room_counts, proofs/counting

import json { Json }
import time { Date }
import server/private_rows { Private }
import server/saved_state { Tx }
import server/store
import ./access_rules
import ./charge_rules
import ./feature_rules
import ./hotel { Booking, DateRange, Day, Money, Nightly, RoomCount, RoomType, Stay, Stock }
import ./result_rules
import ./upgrade_rules
import ./upgrades { Offer, Outcome, Reason }

// What differs from a room type's usual stock on one night.
pub data StockOverride { rooms: RoomCount?, held: RoomCount? }

pub data BookingIndexes {
  night: store.Index<(Text, Int)>,           // by room type and night
  requires: store.Index<(Text, Text, Int)>,  // by room type, feature and check-out
  code_hash: store.Index<Text>,
  member: store.Index<Text>,
}

pub BookingIndexes is store.Indexes<Text, Booking> {
  fn add_keys(edit self, _reference: Text, booking: Booking) {
    claim every key: (Text, Int) {
      @night.has(key) == ((old @night).has(key) or sleeps_in(booking, key.0, key.1))
    }

    claim every hash: Text {
      @code_hash.has(hash) == ((old @code_hash).has(hash) or booking.holder == :code(hash))
    }

    Stay { check_in, check_out } = booking.stay
    room_type = booking.current_type()
    for night in check_in..check_out { @night.add((room_type, night)) }
    for feature in booking.requires { @requires.add((room_type, feature, check_out)) }
    match booking.holder {
      :nobody => {}
      :code(hash) => @code_hash.add_unique(hash)
      :member(id) => @member.add(id)
    }
  }
}

// A round is `closed` from when it stops taking offers until its results are saved.
pub type Status = open | closed | settled

// `is_best` says that the search showed that no other winners would have paid more.
pub data Summary { offers: Int, upgrades: Int, total: Money, is_best: Bool }
pub Summary is Json

// A round takes offers for the stays that begin on some dates. Those are saved as the nights of a
// `Stay`, which only `new` and `arrival_dates` need to know.
pub data Round {
  arrivals: Stay,
  closes_at: Moment,
  status: Status = :open,
  summary: Summary? = none,
}

pub fn Round.new(arrivals: DateRange, closes_at: Moment) -> Round {
  Round { arrivals: Stay { check_in: arrivals.first, check_out: arrivals.last + 1 }, closes_at }
}

pub fn Round.arrival_dates(self) -> DateRange {
  DateRange { first: @arrivals.check_in, last: @arrivals.check_out - 1 }
}

// The step that closes a round may run late, so this looks at the time too.
pub fn Round.takes_offers(self, now: Moment) -> Bool { @status is :open and now < @closes_at }

pub data RoundIndexes {
  closes: store.Due,
  unsettled: store.Index<Int>,  // by last arrival
}

pub RoundIndexes is store.Indexes<Text, Round> {
  fn add_keys(edit self, _id: Text, round: Round) {
    if round.status is :open { @closes.add(round.closes_at) }
    if round.status is not :settled { @unsettled.add(round.arrival_dates().last) }
  }
}

// `to` is the room type that the guest wants.
pub data OfferKey { round: Text, booking: Text, to: Text, guest: Text }
pub OfferKey is Ordered

pub data OfferIndexes {
  round: store.Index<Text>,
  guest: store.Index<Text>,
  nights: store.Index<Text>,  // the total for each round
}

pub OfferIndexes is store.Indexes<OfferKey, Private<Offer>> {
  fn add_keys(edit self, key: OfferKey, offer: Private<Offer>) {
    @round.add(key.round)
    @guest.add(key.guest)
    nights = offer.read_for_index(@nights).stay.nights()
    @nights.add_amount(key.round, nights)
  }
}

// The nights on which a winner took the room that this booking freed.
pub data FreedRoom { booking: Text, nights: List<Day> }
pub data Move { offer: OfferKey, takes: List<FreedRoom> }
pub data Chain { moves: List<Move> }

// A room type on a night when it had no room for some offers, as it was just after settling.
pub data BlockedNight { stock: Stock, booked: Int, offers_blocked: Int }

// A charge is `due` until the desk ends its upgrade, or cancels its booking.
pub type ChargeStatus = due | ended | canceled

// What's owed for an upgrade that was won. `stay` is the last that the booking had with it.
// `number` counts the upgrades that were won under its reference before it. Rounds' ids can't give
// that order, since a round that opens first may close last.
pub data Charge { number: Int, to: Text, nightly: Nightly, stay: Stay, status: ChargeStatus = :due }

pub spec fn Charge.cents_due(self) -> Int {
  if @status is :due { @nightly.units * (@stay.check_out - @stay.check_in) } else { 0 }
}

pub fn Charge.owed(self) -> Money {
  claim result.units == @cents_due()

  if @status is :due { @stay.price(@nightly) } else { 0 }
}

pub data ChargeIndexes {
  departure: store.Index<(Int, Text, Int)>,  // by check-out, booking and number
  cents_owed: store.Index<Int>,              // the total for each check-out
}

pub ChargeIndexes is store.Indexes<(Text, Text), Charge> {
  fn add_keys(edit self, key: (Text, Text), charge: Charge) {
    @departure.add((charge.stay.check_out, key.0, charge.number))
    @cents_owed.add_amount(charge.stay.check_out, charge.owed().units)
  }
}

pub type State {
  pub room_types: store.Table<Text, RoomType> = store.Table(),
  pub overrides: store.Table<(Text, Int), StockOverride> = store.Table(),  // by room type and night
  pub bookings: store.Table<Text, Booking, store.InMemory, BookingIndexes> = store.Table(),
  pub rounds: store.Table<Text, Round, store.InMemory, RoundIndexes> = store.Table(),
  pub offers: store.Table<OfferKey, Private<Offer>, store.InMemory, OfferIndexes> = store.Table(),
  pub outcomes: store.Table<OfferKey, Outcome> = store.Table(),
  pub chains: store.Table<(Text, Int), Chain> = store.Table(),  // by round and number
  // by round, night and room type
  pub blocked_nights: store.Table<(Text, Date, Text), BlockedNight> = store.Table(),
  // by booking and round
  pub charges: store.Table<(Text, Text), Charge, store.InMemory, ChargeIndexes> = store.Table(),
}

pub State is store.Tables

pub fn State.room_type(self, code: Str) -> RoomType {
  @room_types.get(code) else panic("a room type is never removed")
}

pub fn State.room_types_by_rank(self) -> List<Text> {
  @room_types.all().to_list().sorted_by(((_, row)) => row.rank).map(((code, _)) => copy code)
}

// Whether this edit of a room type removes a feature from a guest who requires it and hasn't left.
pub fn State.would_lose_feature(self, code: Str, was: RoomType, now: RoomType, today: Day) -> Bool {
  was.features.filter(feature => not now.features.has(feature)).any(feature => {
    requiring = @bookings.all_by(it => it.requires).under((code, feature))
    requiring.from((code, feature, today)).limit(1).count() > 0
  })
}

pub fn State.obstacle(self, booking: Booking, to: Str, today: Day) -> Reason? {
  upgrades.obstacle(booking, @room_type(booking.room_type), @room_type(to), today)
}

pub fn State.round(self, id: Str) -> Round {
  @rounds.get(id) else panic("a round is never removed")
}

pub fn State.charge(self, reference: Str, round: Str) -> Charge {
  @charges.get((reference, round)) else panic("every upgrade that was won has a charge")
}

// Finds an unsettled round that has an arrival date from `first` to `last`. Such rounds never
// overlap, so only the one that ends soonest has to be looked at.
pub fn State.unsettled_round(self, first: Day, last: Day) -> (Text, Round)? {
  soonest = @rounds.all_by(it => it.unsettled).from(first).limit(1).to_list()
  soonest.first_where(((_, round)) => round.arrival_dates().first <= last)
}

pub const database = saved_state.Database<State>.new()

pub State is saved_state.Stored {
  keeps_members = true
  keeps_jobs = true

  // The store runs this on every change, whichever route or job made it. Each rule ends with two
  // lines. `kept_x = tx.keeps_rule(…)` refuses a change that breaks it, as the server runs. Then
  // `proved require kept_x` has `stet prove` show that no route or job can make such a change. That
  // line never runs, so it can't make the call itself, and needs a name for the answer.
  fn rules(before: State, after: State, edit tx: Tx) {
    // A new table won't compile until it's listed here, so that its rules aren't forgotten.
    State {
      room_types: _,
      overrides: _,
      bookings: _,
      offers: _,
      rounds: _,
      outcomes: _,
      chains: _,
      blocked_nights: _,
      charges: _,
    } = after

    access_rules.guard(before, after, edit tx)
    feature_rules.guard(before, after, edit tx)
    upgrade_rules.guard(before, after, edit tx)
    result_rules.guard(before, after, edit tx)
    charge_rules.guard(before, after, edit tx)

    // Only a function with such a line of its own passes the rules' lines on to the routes and
    // jobs. Without this one, they'd have to hold for any two states at all.
    proved require true
  }
}
