// These tests break each rule in `State.rules` on purpose. The routes never do, so nothing else
// would notice if a rule were weakened or removed.
import random
import ./helpers/plain_hotel
import ./hotel { Nightly, Upgrade }
import ./roles { desk_role, guest_role }

const stay = Stay { check_in: 10, check_out: 12 }
const anns_key = OfferKey { round: "r", booking: "A", to: "suite", guest: "ann" }

fn room_type_of(rank: hotel.Rank, features: List<hotel.Feature>) -> RoomType {
  RoomType { name: "A room", rank, features, usual_stock: Stock { rooms: 1, held: 0 } }
}

fn anns_offer(nightly: Nightly) -> Private<Offer> {
  Private("ann", Offer { from: "standard", stay, nightly, sequence: "1" })
}

// Ann, who needs a lift, has offered 40 a night for the one suite.
fn hotel_state(status: Status) -> State {
  var state = State {}
  state.room_types.put("standard", room_type_of(1, ["lift"]))
  state.room_types.put("suite", room_type_of(2, ["lift"]))
  booking = Booking { guest_name: "Ann", room_type: "standard", stay, requires: ["lift"] }
  state.bookings.put("A", Booking { ..booking, holder: :member("ann") })
  state.rounds.put("r", Round { arrivals: stay, closes_at: Moment.epoch() + 1h, status })
  state.offers.put(anns_key, anns_offer(40))
  state
}

// Returns the name of a rule that the edit breaks, or "". The desk's id is "desk", and a job's is
// "".
fn broken_rule(before: State, user_id: Str, make_edit: fn(edit State)) -> Text {
  role = if user_id == "desk" { desk_role } else { guest_role }
  var after = copy before, tx = saved_state.fake_tx(user_id, Moment.epoch(), role)
  make_edit(edit after)
  saved_state.run_rules(before, after, edit tx)
  tx.broken_rule.map(broken => "{broken.text()}") else ""
}

fn edit_booking(edit state: State, change: fn(edit Booking)) {
  expect state.bookings.update("A", booking => change(edit booking))
}

fn settle(edit state: State, outcome: Outcome, nightly: Nightly?) {
  edit_booking(edit state, booking => {
    booking.upgrade = nightly.map(price => Upgrade { round: "r", to: "suite", nightly: price })
  })

  if nightly is some(price) {
    state.charges.put(("A", "r"), Charge { number: 0, to: "suite", nightly: price, stay })
  }

  state.outcomes.put(anns_key, outcome)
  upgrades = if outcome is :won { 1 } else { 0 }
  total: Money = nightly.map(price => stay.price(price)) else 0
  mark_settled(edit state, Summary { offers: 1, upgrades, total, is_best: true })
}

fn close(edit state: State) {
  expect state.rounds.update("r", round => { round.status = :closed })
}

fn mark_settled(edit state: State, summary: Summary?) {
  state.rounds.put("r", Round { ..state.round("r"), status: :settled, summary })
}

fn rule_against_winning(prepare: fn(edit State)) -> Text {
  var before = hotel_state(:closed)
  prepare(edit before)
  broken_rule(before, "", state => settle(edit state, :won, 40))
}

test "an upgrade needs a spare, better room with the required features" {
  expect rule_against_winning(_ => {}) == ""
  held = StockOverride { rooms: none, held: 1 }
  expect rule_against_winning(state => state.overrides.put(("suite", 11), held))
    .contains("oversells")
  expect rule_against_winning(state => state.overrides.put(("suite", 12), held)) == ""
  expect rule_against_winning(state => state.room_types.put("suite", room_type_of(1, ["lift"])))
    .contains("better room")
  expect rule_against_winning(state => state.room_types.put("suite", room_type_of(2, [])))
    .contains("features")
}

test "an upgrade is for the booking as it was when the offer was made" {
  longer = Stay { check_in: 10, check_out: 13 }
  expect rule_against_winning(state => edit_booking(edit state, it => it.stay = longer))
    .contains("winning offer")
  expect rule_against_winning(state => edit_booking(edit state, it => it.holder = :member("bo")))
    .contains("winning offer")
  expect rule_against_winning(state => {
    state.room_types.put("attic", room_type_of(0, ["lift"]))
    edit_booking(edit state, it => it.room_type = "attic")
  }).contains("winning offer")
}

test "a winner pays what they offered, and a loser keeps their booking" {
  before = hotel_state(:closed)
  lost: Outcome = :lost(:no_room, [])
  expect broken_rule(before, "", state => settle(edit state, lost, none)) == ""
  expect broken_rule(before, "", state => settle(edit state, :won, 40.01)).contains("price")
  expect broken_rule(before, "", state => settle(edit state, lost, 40)).contains("winning offer")
  expect broken_rule(before, "", state => settle(edit state, :won, none)).contains("each winner")
  expect broken_rule(before, "", state => state.bookings.remove("A")).contains("only the desk")
  expect broken_rule(before, "ann", state => edit_booking(edit state, it => it.room_type = "suite"))
    .contains("only the desk")
}

test "not even the desk changes what was settled" {
  var before = hotel_state(:closed)
  settle(edit before, :won, 40)
  longer = Stay { check_in: 10, check_out: 13 }
  expect broken_rule(before, "desk", state => edit_booking(edit state, it => it.stay = longer))
    .contains("keeps its")
  expect broken_rule(before, "desk", state => state.outcomes.remove(anns_key)).contains("once")
  expect broken_rule(before, "desk", state => _ = state.rounds.update("r", it => it.status = :open))
    .contains("once each")
  expect broken_rule(
    before,
    "desk",
    state => edit_booking(edit state, it => it.room_type = "suite"),
  ).contains("keeps its")
  expect broken_rule(before, "desk", state => mark_settled(edit state, none)).contains("once each")
}

test "an upgraded stay may move or lose nights, but never get longer" {
  var before = hotel_state(:closed)
  settle(edit before, :won, 40)
  (check_in, nights) = (each(7..=13), each(1..=4))
  moved = Stay { check_in, check_out: check_in + nights }
  broken = broken_rule(before, "desk", state => move_stay(edit state, moved))
  expect if nights > 2 { broken.contains("no longer") } else { broken == "" }
}

test "a move needs a spare room on each night that it gains, and on no other" {
  var before = hotel_state(:closed)
  settle(edit before, :won, 40)
  (check_in, gained) = each((9, 9), (11, 12))
  full_night = each(8..=13)
  before.overrides.put(
    ("suite", full_night),
    each(StockOverride { rooms: 0, held: 0 }, StockOverride { rooms: 1, held: 1 }),
  )

  moved = Stay { check_in, check_out: check_in + 2 }
  broken = broken_rule(before, "desk", state => move_stay(edit state, moved))
  expect if full_night == gained { broken.contains("moving an upgrade") } else { broken == "" }
}

fn move_stay(edit state: State, to: Stay) {
  edit_booking(edit state, it => it.stay = to)
  edit_charge(edit state, it => it.stay = to)
}

fn edit_charge(edit state: State, change: fn(edit Charge)) {
  expect state.charges.update(("A", "r"), charge => change(edit charge))
}

fn cancel(edit state: State) {
  state.bookings.remove("A")
  edit_charge(edit state, it => it.status = :canceled)
}

const one_night = Stay { check_in: 10, check_out: 11 }

test "a winner gets a charge, for what they offered" {
  expect broken_rule(hotel_state(:closed), "", state => {
    settle(edit state, :won, 40)
    match each(0..5) {
      0 => state.charges.remove(("A", "r"))
      1 => edit_charge(edit state, it => it.nightly = 41)
      2 => edit_charge(edit state, it => it.stay = one_night)
      3 => edit_charge(edit state, it => it.to = "standard")
      else => edit_charge(edit state, it => it.status = :canceled)
    }
  }).contains("is due just while")
}

test "neither an upgrade nor its charge changes without the other" {
  var before = hotel_state(:closed)
  settle(edit before, :won, 40)
  expect broken_rule(before, "desk", cancel) == ""
  expect broken_rule(before, "desk", state => match each(0..6) {
    0 => state.bookings.remove("A")
    1 => edit_booking(edit state, it => it.stay = one_night)
    2 => edit_charge(edit state, it => it.stay = one_night)
    3 => edit_charge(edit state, it => it.status = :canceled)
    4 => state.charges.remove(("A", "r"))
    else => state.charges.put(("A", "other"), state.charge("A", "r"))
  }).contains("is due just while")
}

test "a charge keeps its dates as it stops, and never changes afterward" {
  var before = hotel_state(:closed)
  settle(edit before, :won, 40)
  expect broken_rule(before, "desk", state => {
    cancel(edit state)
    edit_charge(edit state, it => it.stay = one_night)
  }).contains("for good")

  cancel(edit before)
  expect broken_rule(before, "desk", state => edit_charge(edit state, it => it.stay = one_night))
    .contains("for good")
  expect broken_rule(before, "desk", state => state.charges.remove(("A", "r"))) != ""
}

fn end_upgrade(edit state: State) {
  edit_booking(edit state, it => it.upgrade = none)
  edit_charge(edit state, it => it.status = :ended)
}

test "only the desk ends an upgrade, which changes nothing else of the booking" {
  var before = hotel_state(:closed)
  settle(edit before, :won, 40)
  expect broken_rule(before, "desk", end_upgrade) == ""
  expect broken_rule(before, "ann", end_upgrade).contains("only the desk")
  expect broken_rule(before, "desk", state => edit_booking(edit state, it => it.upgrade = none))
    .contains("is due just while")
  expect broken_rule(before, "desk", state => {
    end_upgrade(edit state)
    edit_booking(edit state, it => it.holder = :nobody)
  }).contains("keeps its")

  expect broken_rule(before, "desk", state => {
    end_upgrade(edit state)
    edit_charge(edit state, it => it.status = :canceled)
  }).contains("for good")
}

test "an upgrade is ended only into a free or held room that has the required features" {
  var before = hotel_state(:closed)
  settle(edit before, :won, 40)
  before.overrides.put(("standard", 11), StockOverride { rooms: 1, held: 1 })
  expect broken_rule(before, "desk", end_upgrade) == ""
  before.overrides.put(("standard", 11), StockOverride { rooms: 0, held: 0 })
  expect broken_rule(before, "desk", end_upgrade).contains("oversells")
  before.room_types.put("standard", room_type_of(1, []))
  expect broken_rule(before, "desk", end_upgrade).contains("features")
}

test "no upgrade is ended once its check-in date has" {
  var before = hotel_state(:closed)
  settle(edit before, :won, 40)
  var after = copy before
  end_upgrade(edit after)
  midnight = hotel.date_of(stay.check_in + 1).start_of_day()
  for now in [midnight - 1ms, midnight] {
    var tx = saved_state.fake_tx("desk", now, desk_role)
    saved_state.run_rules(before, after, edit tx)
    expect (tx.broken_rule is none) == (now < midnight)
  }
}

fn add_report(edit state: State, is_chain: Bool) {
  if is_chain { return state.chains.put(("r", 0), Chain { moves: [] }) }
  row = BlockedNight { stock: Stock { rooms: 1, held: 0 }, booked: 1, offers_blocked: 1 }
  state.blocked_nights.put(("r", hotel.date_of(10), "suite"), row)
}

test "a report is saved only by the change that settles its round" {
  is_chain = each(true, false)
  var state = hotel_state(:closed)
  expect broken_rule(state, "", it => add_report(edit it, is_chain)).contains("report")
  expect broken_rule(state, "", it => {
    settle(edit it, :won, 40)
    add_report(edit it, is_chain)
  }) == ""

  settle(edit state, :won, 40)
  expect broken_rule(state, "desk", it => add_report(edit it, is_chain)).contains("report")
  add_report(edit state, is_chain)
  expect broken_rule(state, "desk", it => {
    it.chains.remove(("r", 0))
    it.blocked_nights.remove(("r", hotel.date_of(10), "suite"))
  }).contains("report")
}

test "a settled round has a result for each of its offers, and no others" {
  before = hotel_state(:closed)
  nobody_won = Summary { offers: 1, upgrades: 0, total: 0, is_best: true }
  expect broken_rule(before, "", state => mark_settled(edit state, nobody_won))
    .contains("every offer")
  expect broken_rule(before, "", state => {
    settle(edit state, :won, 40)
    state.outcomes.put(OfferKey { ..anns_key, guest: "bo" }, :lost(:no_room, []))
  }).contains("results")
}

test "a booking's earlier holder isn't told that they won" {
  var before = hotel_state(:closed)
  bos_key = OfferKey { ..anns_key, guest: "bo" }
  before.offers.put(bos_key, Private("bo", Offer {
    from: "standard",
    stay,
    nightly: 9,
    sequence: "0",
  }))

  outcome: Outcome = each(:won, :lost(:booking_changed, []))
  broken = broken_rule(before, "", state => {
    settle(edit state, :won, 40)
    state.outcomes.put(bos_key, outcome)
    mark_settled(edit state, Summary {
      offers: 2,
      upgrades: 1 + outcome.wins(),
      total: 80,
      is_best: true,
    })
  })

  expect if outcome is :won { broken.contains("each winner") } else { broken == "" }
}

test "a summary has the round's offers, its winners and what they owe" {
  right = Summary { offers: 1, upgrades: 1, total: 80, is_best: true }
  summaries: List<Summary?> = [
    right,
    none,
    Summary { ..right, offers: 2 },
    Summary { ..right, upgrades: 0 },
    Summary { ..right, total: 40 },
  ]

  for summary in summaries {
    broken = broken_rule(hotel_state(:closed), "", state => {
      settle(edit state, :won, 40)
      mark_settled(edit state, summary)
    })

    expect if summary == some(right) { broken == "" } else { broken.contains("summary") }
  }
}

test "only the desk closes a round early" {
  var before = hotel_state(:open)
  expect broken_rule(before, "desk", close) == ""
  expect broken_rule(before, each("ann", ""), close).contains("early")
  expect before.rounds.update("r", round => { round.closes_at = Moment.epoch() })
  expect broken_rule(before, "", close) == ""
}

test "a round keeps its dates as it closes and is settled" {
  later = Stay { check_in: 11, check_out: 12 }
  expect broken_rule(hotel_state(:open), "desk", state => {
    state.rounds.put("r", Round { ..state.round("r"), status: :closed, arrivals: later })
  }).contains("once each")

  expect broken_rule(hotel_state(:closed), "", state => {
    settle(edit state, :won, 40)
    state.rounds.put("r", Round { ..state.round("r"), arrivals: later })
  }).contains("once each")
}

test "only its guest changes an offer, and only before closing" {
  (open, closed) = (hotel_state(:open), hotel_state(:closed))
  expect broken_rule(open, "ann", state => state.offers.put(anns_key, anns_offer(50))) == ""
  expect broken_rule(open, "desk", state => state.offers.remove(anns_key)).contains("its guest")
  expect broken_rule(closed, "ann", state => state.offers.remove(anns_key)).contains("its guest")

  // The closing time has come, but the step that closes the round hasn't run yet.
  var overdue = hotel_state(:open)
  expect overdue.rounds.update("r", round => { round.closes_at = Moment.epoch() })
  expect broken_rule(overdue, "ann", state => state.offers.remove(anns_key)).contains("its guest")

  // An offer can't be stored for someone else to open.
  for_bo = Private("bo", Offer { from: "standard", stay, nightly: 40, sequence: "1" })
  expect broken_rule(open, "ann", state => state.offers.put(anns_key, for_bo)).contains("its guest")
}

test "only the desk changes stock, and not so that a guest loses a feature" {
  before = hotel_state(:open)
  bare = room_type_of(1, [])
  expect broken_rule(before, "desk", state => state.room_types.put("suite", bare)) == ""
  expect broken_rule(before, "ann", state => state.room_types.put("suite", bare)).contains("stock")
  expect broken_rule(before, "desk", state => state.room_types.put("standard", bare))
    .contains("feature")
}

test "a booking isn't saved in a room type that lacks a feature that it requires" {
  var before = hotel_state(:open)
  expect broken_rule(before, "desk", state => edit_booking(edit state, it => it.requires = ["cot"]))
    .contains("features")

  // Ann has left, and the lift has gone.
  before.room_types.put("standard", room_type_of(1, []))
  longer = Stay { check_in: 10, check_out: 13 }
  expect broken_rule(before, "desk", state => edit_booking(edit state, it => it.stay = longer))
    .contains("features")
}

// The route and the rule both ask `would_lose_feature`, so a slip there would pass both.
test "a feature is in use just when a guest who hasn't left requires it" (seed: u64) {
  var rng = random.new(seed)
  plain = plain_hotel.some_hotel(edit rng, 9)
  state = plain.saved()
  (was, bare) = (room_type_of(1, ["cot", "lift"]), room_type_of(1, ["cot"]))
  for code, _ in plain.room_types {
    for today in 0..=plain_hotel.horizon + 1 {
      is_in_use = plain.bookings.any((_, booking) => {
        (booking.upgrade?.to else booking.room_type) == code
          and booking.requires.has("lift")
          and today <= booking.stay.check_out
      })

      expect state.would_lose_feature(code, was, bare, today) == is_in_use
      expect not state.would_lose_feature(code, was, room_type_of(1, ["lift"]), today)
    }
  }
}

test "a guest takes a booking only by its code, and only for themselves" {
  var before = hotel_state(:open)
  expect broken_rule(before, "bo", give_to_bo).contains("only the desk")
  edit_booking(edit before, it => it.holder = :code("a hash"))
  expect broken_rule(before, "bo", give_to_bo) == ""
  expect broken_rule(before, "ann", give_to_bo).contains("only the desk")
}

fn give_to_bo(edit state: State) { edit_booking(edit state, it => it.holder = :member("bo")) }

test "nobody is upgraded once their stay has begun" {
  before = hotel_state(:closed)
  var after = copy before
  settle(edit after, :won, 40)
  check_in = hotel.date_of(stay.check_in).start_of_day()
  for now in [check_in - 1ms, check_in] {
    var tx = saved_state.fake_tx("", now)
    saved_state.run_rules(before, after, edit tx)
    expect (tx.broken_rule is none) == (now < check_in)
  }
}
