// The stored data, and the rules that every change to it has to pass.
part proofs/counting

import json { Json }
import time { Date }
import server/private_rows { Private }
import server/saved_state { Tx }
import server/store
import ./charge_rules
import ./hotel { Booking, Day, Money, Nightly, RoomCount, RoomType, Stay, Stock, day_of }
import ./result_rules
import ./upgrade_rules
import ./upgrades { Offer, Outcome, Reason }

// A member's role. A higher role includes the lower ones.
pub const guest_role = 0
pub const desk_role = 1
pub const manager_role = 2

// What differs from a room type's usual stock on one night.
pub data StockOverride { rooms: RoomCount?, held: RoomCount? }

pub data BookingIndexes {
  night: store.Index<(Text, Int)>,           // by room type and night
  requires: store.Index<(Text, Text, Int)>,  // by room type, feature and check-out
  code_hash: store.Index<Text>,
  member: store.Index<Text>,
}

pub BookingIndexes is store.Indexes<Text, Booking> {
  fn add_keys(edit self, _reference: Text, booking: Booking) {
    claim every key: (Text, Int) {
      @night.has(key) == ((old @night).has(key) or sleeps_in(booking, key.0, key.1))
    }

    claim every hash: Text {
      @code_hash.has(hash) == ((old @code_hash).has(hash) or booking.holder == :code(hash))
    }

    Stay { check_in, check_out } = booking.stay
    room_type = booking.current_type()
    for night in check_in..check_out { @night.add((room_type, night)) }
    for feature in booking.requires { @requires.add((room_type, feature, check_out)) }
    match booking.holder {
      :nobody => {}
      :code(hash) => @code_hash.add_unique(hash)
      :member(id) => @member.add(id)
    }
  }
}

// A round is `closed` from when it stops taking offers until its results are saved.
pub type Status = open | closed | settled

// `is_best` says that the search showed that no other winners would have paid more.
pub data Summary { offers: Int, upgrades: Int, total: Money, is_best: Bool }
pub Summary is Json

// `arrivals` has the first nights of the stays that it takes offers for.
pub data Round {
  arrivals: Stay,
  closes_at: Moment,
  status: Status = :open,
  summary: Summary? = none,
}

// The step that closes a round may run late, so this looks at the time too.
pub fn Round.takes_offers(self, now: Moment) -> Bool { @status is :open and now < @closes_at }

pub data RoundIndexes {
  closes: store.Due,
  unsettled: store.Index<Int>,  // by last arrival
}

pub RoundIndexes is store.Indexes<Text, Round> {
  fn add_keys(edit self, _id: Text, round: Round) {
    if round.status is :open { @closes.add(round.closes_at) }
    if round.status is not :settled { @unsettled.add(round.arrivals.check_out - 1) }
  }
}

// `to` is the room type that the guest wants.
pub data OfferKey { round: Text, booking: Text, to: Text, guest: Text }
pub OfferKey is Ordered

pub data OfferIndexes {
  round: store.Index<Text>,
  guest: store.Index<Text>,
  nights: store.Index<Text>,  // the total for each round
}

pub OfferIndexes is store.Indexes<OfferKey, Private<Offer>> {
  fn add_keys(edit self, key: OfferKey, offer: Private<Offer>) {
    @round.add(key.round)
    @guest.add(key.guest)
    nights = offer.read_for_index(@nights).stay.nights()
    @nights.add_amount(key.round, nights)
  }
}

// The nights on which a winner took the room that this booking freed.
pub data FreedRoom { booking: Text, nights: List<Day> }
pub data Move { offer: OfferKey, takes: List<FreedRoom> }
pub data Chain { moves: List<Move> }

// A room type on a night when it had no room for some offers, as it was just after settling.
pub data BlockedNight { stock: Stock, booked: Int, offers_blocked: Int }

// A charge is `due` until the desk ends its upgrade, or cancels its booking.
pub type ChargeStatus = due | ended | canceled

// What's owed for an upgrade that was won. `stay` is the last that the booking had with it.
// `number` counts the upgrades that were won under its reference before it. Rounds' ids can't give
// that order, since a round that opens first may close last.
pub data Charge { number: Int, to: Text, nightly: Nightly, stay: Stay, status: ChargeStatus = :due }

pub spec fn Charge.cents_due(self) -> Int {
  if @status is :due { @nightly.units * (@stay.check_out - @stay.check_in) } else { 0 }
}

pub fn Charge.owed(self) -> Money {
  claim result.units == @cents_due()

  if @status is :due { @stay.price(@nightly) } else { 0 }
}

pub data ChargeIndexes {
  departure: store.Index<(Int, Text, Int)>,  // by check-out, booking and number
  cents_owed: store.Index<Int>,              // the total for each check-out
}

pub ChargeIndexes is store.Indexes<(Text, Text), Charge> {
  fn add_keys(edit self, key: (Text, Text), charge: Charge) {
    @departure.add((charge.stay.check_out, key.0, charge.number))
    @cents_owed.add_amount(charge.stay.check_out, charge.owed().units)
  }
}

pub type State {
  pub room_types: store.Table<Text, RoomType> = store.Table(),
  pub overrides: store.Table<(Text, Int), StockOverride> = store.Table(),  // by room type and night
  pub bookings: store.Table<Text, Booking, store.InMemory, BookingIndexes> = store.Table(),
  pub rounds: store.Table<Text, Round, store.InMemory, RoundIndexes> = store.Table(),
  pub offers: store.Table<OfferKey, Private<Offer>, store.InMemory, OfferIndexes> = store.Table(),
  pub outcomes: store.Table<OfferKey, Outcome> = store.Table(),
  pub chains: store.Table<(Text, Int), Chain> = store.Table(),  // by round and number
  // by round, night and room type
  pub blocked_nights: store.Table<(Text, Date, Text), BlockedNight> = store.Table(),
  // by booking and round
  pub charges: store.Table<(Text, Text), Charge, store.InMemory, ChargeIndexes> = store.Table(),
}

pub State is store.Tables

pub fn State.room_type(self, code: Str) -> RoomType {
  @room_types.get(code) else panic("a room type is never removed")
}

pub fn State.room_types_by_rank(self) -> List<Text> {
  @room_types.all().to_list().sorted_by(((_, row)) => row.rank).map(((code, _)) => copy code)
}

// These four say what the counts below mean. They read the rows, and use no index and none of the
// code.
pub spec fn sleeps_in(booking: Booking, code: Str, night: Int) -> Bool {
  booking.stay.check_in <= night < booking.stay.check_out
    and code == if booking.upgrade is some(upgrade) { upgrade.to } else { booking.room_type }
}

pub spec fn State.sleepers(self, code: Text, night: Int) -> Int {
  @bookings.sum(booking => Int(sleeps_in(booking, code, night)))
}

pub spec fn State.rooms(self, code: Text, night: Int) -> Int {
  room_type = @room_types.row(code) else return 0
  @overrides.row((code, night))?.rooms else room_type.usual_stock.rooms
}

pub spec fn State.unheld_rooms(self, code: Text, night: Int) -> Int {
  room_type = @room_types.row(code) else return 0
  changed = @overrides.row((code, night))
  rooms = changed?.rooms else room_type.usual_stock.rooms
  held = changed?.held else room_type.usual_stock.held
  rooms - held
}

// The store counts no more rows than this.
pub const max_count = 1 << 50

pub fn State.stock(self, code: Str, night: Day) -> Stock {
  usual = @room_types.read(code, room_type => room_type.usual_stock)
    else panic("a room type is never removed")
  changed = @overrides.get((code, night)) else return usual
  Stock { rooms: changed.rooms else usual.rooms, held: changed.held else usual.held }
}

// How many bookings have a room of this type on this night.
pub fn State.booked(self, code: Str, night: Day) -> Int {
  claim result == min(@sleepers(code, night), max_count)

  count = @bookings.count_by(it => it.night, (code, night))
  spec rows = @bookings.contents()
  prove count == min(rows.filter((_, booking) => sleeps_in(booking, code, night)).size(), max_count)
  proof filter_counts_sleepers(rows, code, night)
  prove @sleepers(code, night) == rows.entry_list().sum(it => Int(sleeps_in(it.value, code, night)))
  count
}

// The rooms that are left for upgrades. It's below 0 if bookings have eaten into the held rooms.
pub fn State.spare(self, code: Str, night: Day) -> Int {
  claim result == @unheld_rooms(code, night) - min(@sleepers(code, night), max_count)

  stock = @stock(code, night)
  stock.rooms - stock.held - @booked(code, night)
}

// Whether this edit of a room type removes a feature from a guest who requires it and hasn't left.
pub fn State.would_lose_feature(self, code: Str, was: RoomType, now: RoomType, today: Day) -> Bool {
  was.features.filter(feature => not now.features.has(feature)).any(feature => {
    requiring = @bookings.all_by(it => it.requires).under((code, feature))
    requiring.from((code, feature, today)).limit(1).count() > 0
  })
}

pub fn State.obstacle(self, booking: Booking, to: Str, today: Day) -> Reason? {
  upgrades.obstacle(booking, @room_type(booking.room_type), @room_type(to), today)
}

pub fn State.round(self, id: Str) -> Round {
  @rounds.get(id) else panic("a round is never removed")
}

pub fn State.charge(self, reference: Str, round: Str) -> Charge {
  @charges.get((reference, round)) else panic("every upgrade that was won has a charge")
}

// Finds an unsettled round that has an arrival date from `first` to `last`. Such rounds never
// overlap, so only the one that ends soonest has to be looked at.
pub fn State.unsettled_round(self, first: Day, last: Day) -> (Text, Round)? {
  soonest = @rounds.all_by(it => it.unsettled).from(first).limit(1).to_list()
  soonest.first_where(((_, round)) => round.arrivals.check_in <= last)
}

pub const database = saved_state.Database<State>.new()

pub State is saved_state.Stored {
  keeps_members = true
  keeps_jobs = true

  fn rules(before: State, after: State, edit tx: Tx) {
    // A new table won't compile until it's listed here.
    State {
      room_types,
      overrides,
      bookings,
      offers,
      rounds: _,
      outcomes: _,
      chains: _,
      blocked_nights: _,
      charges: _,
    } = after

    is_desk = tx.role >= desk_role
    desk_sets_stock = room_types.all_changes(before.room_types, (_, _, _) => is_desk)
      and overrides.all_changes(before.overrides, (_, _, _) => is_desk)
    kept_desk_sets_stock = tx.keeps_rule("only the desk changes room stock", desk_sets_stock)
    proved require kept_desk_sets_stock

    desk_keeps_bookings = bookings.all_changes(before.bookings, (_, earlier, saved) => {
      if is_desk { return true }
      (some(was), some(now)) = (earlier, saved) else return false
      is_redeemed(was, now, tx.user_id) or Booking { ..now, upgrade: none } == was
    })

    kept_desk_keeps_bookings =
      tx.keeps_rule("only the desk changes a booking's terms", desk_keeps_bookings)
    proved require kept_desk_keeps_bookings

    has_features = bookings.all_changes(before.bookings, (_, earlier, saved) => {
      booking = saved else return true

      // A room type may have lost a feature since its guest left, so a new holder isn't tested.
      if earlier is some(was) and booking == Booking { ..was, holder: booking.holder } {
        return true
      }

      after.room_type(booking.current_type()).has_all(booking.requires)
    })

    kept_has_features =
      tx.keeps_rule("a booking's room type has the features that it requires", has_features)
    proved require kept_has_features

    keeps_features = room_types.all_changes(before.room_types, (code, earlier, saved) => {
      was = earlier else return true
      now = saved else return false
      not after.would_lose_feature(code, was, now, day_of(tx.now))
    })

    kept_keeps_features =
      tx.keeps_rule("a room type keeps each feature that its guests require", keeps_features)
    proved require kept_keeps_features

    // This doesn't call `takes_offers`, or a slip there would pass both the routes and the rule.
    own_offers = offers.all_changes(before.offers, (key, _, saved) => {
      key.guest == tx.user_id
        and (saved?.owner else tx.user_id) == tx.user_id
        and before.round(key.round).status is :open
        and tx.now < before.round(key.round).closes_at
    })

    kept_own_offers =
      tx.keeps_rule("only its guest changes an offer, and only before closing", own_offers)
    proved require kept_own_offers

    upgrade_rules.guard(before, after, edit tx)
    result_rules.guard(before, after, edit tx)
    charge_rules.guard(before, after, edit tx)
  }
}

fn is_redeemed(was: Booking, now: Booking, member: Str) -> Bool {
  was.holder is :code(_) and now == Booking { ..was, holder: :member(member) }
}
