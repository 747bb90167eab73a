// Helpers for the tests that run the real server. Its network, disk and clock are simulated, and it
// starts on 31 May 2035 at 09:00 UTC. A date is given as a day of that June.
import json
import time { Date }
import server/scenarios {
  Reply, TestClient, anonymous, as_user, becomes_true, kill, move_clock, start, wait,
}
import ./main

const server_settings: List<Text> = ["MANAGER_NAME=manager", "MANAGER_PASSWORD=manager password"]

pub fn with_server(scene: fn()) {
  scenarios.run(main.main, autostart: false, settings: server_settings, () => {
    move_clock(moment_of("2035-05-31T09:00:00Z") - Clock.now())
    start([])
    scene()
  })
}

fn day_number(date: Str) -> Int { (Date.parse(date) else panic("that's a date")).day_number() }

// The count runs on past both ends of the month, so day 0 is 31 May.
pub fn june(day: Int) -> Text { "{Date.from_day_number(day_number("2035-05-31") + day)}" }

// A far-off date as such a day.
pub fn day_for(date: Str) -> Int { day_number(date) - day_number(june(0)) }

fn moment_of(text: Str) -> Moment { time.parse(text) else panic("that's a time") }

pub fn wait_until(moment: Str) {
  target = moment_of(moment)

  // `wait` drops any part of a millisecond, so this rounds up.
  wait(Duration.from_ms((target - Clock.now()).micros().ceil_div(1000)))
  expect target <= Clock.now() < target + 1ms
}

// Starts the server again at a later time, and returns a new client for the desk.
pub fn restart_at(moment: Str) -> TestClient {
  kill()
  wait_until(moment)
  start([])
  log_in("manager")
}

pub fn sign_up(name: Str) -> TestClient {
  as_user(name).with_login(anonymous().post("/join", "name={name}&password={name}+password", :form))
}

pub fn log_in(name: Str) -> TestClient {
  as_user(name)
    .with_login(anonymous().post("/login", "name={name}&password={name}+password", :form))
}

// The status and the error's code, as in "409 sold_out".
pub fn refusal(reply: Reply) -> Text { "{reply.status()} {reply.text_at("error")}" }

pub fn put_room_type(
  desk: TestClient,
  code: Str,
  rank: Int,
  rooms: Int,
  held: Int = 0,
  features: List<Text> = [],
) -> Reply {
  form = json.object().put("name", code).put("rank", rank).put("features", features)
  desk.put("/desk/room-types/{code}", form.put("rooms", rooms).put("held", held).finish())
}

// Runs a scene in a hotel with two standard rooms, a deluxe room and a suite. Only the suite has
// steps. The scene is given a client for the desk.
pub fn with_hotel(scene: fn(TestClient)) {
  with_server(() => {
    desk = log_in("manager")
    expect put_room_type(desk, "standard", 1, rooms: 2, features: ["step-free"]).status() == 201
    expect put_room_type(desk, "deluxe", 2, rooms: 1, features: ["step-free"]).status() == 201
    expect put_room_type(desk, "suite", 3, rooms: 1).status() == 201
    scene(desk)
  })
}

// Saves a booking. A field that isn't given isn't sent. `query` is as in "?confirm=true".
pub fn book(
  desk: TestClient,
  reference: Str,
  room_type: Str,
  check_in: Int,
  check_out: Int,
  name: Str = "A Guest",
  requires: List<Text>? = none,
  overbook: Bool? = none,
  query: Str = "",
) -> Reply {
  var form = json.object()
    .put("guest_name", name)
    .put("room_type", room_type)
    .put("check_in", june(check_in))
    .put("check_out", june(check_out))
  if requires is some(features) { form = form.put("requires", features) }
  if overbook is some(flag) { form = form.put("overbook", flag) }
  desk.put("/desk/bookings/{reference}{query}", form.finish())
}

// A count that isn't given isn't sent.
pub fn set_nights(
  desk: TestClient,
  code: Str,
  first: Int,
  last: Int,
  rooms: Int? = none,
  held: Int? = none,
) -> Reply {
  var form = json.object().put("first_night", june(first)).put("last_night", june(last))
  if rooms is some(count) { form = form.put("rooms", count) }
  if held is some(count) { form = form.put("held", count) }
  desk.put("/desk/room-types/{code}/nights", form.finish())
}

// One of a room type's counts, such as "booked" or "spare", on each night from `first` to `last`.
pub fn counts(desk: TestClient, code: Str, count: Str, first: Int, last: Int) -> List<Int> {
  range = "first_night={june(first)}&last_night={june(last)}"
  reply = desk.get("/desk/room-types/{code}/nights?{range}")
  List.filled_by(reply.int_at("nights.size"), i => reply.int_at("nights.{i}.{count}"))
}

pub fn code_for(desk: TestClient, reference: Str) -> Text {
  desk.post("/desk/bookings/{reference}/code", "").text_at("code")
}

pub fn redeem(guest: TestClient, code: Str) -> Reply {
  guest.post("/bookings", json.object().put("code", code).finish())
}

// Signs up a guest who holds a booking, whose reference is their name.
pub fn guest_with(
  desk: TestClient,
  name: Str,
  room_type: Str,
  check_in: Int,
  check_out: Int,
  requires: List<Text> = [],
) -> TestClient {
  guest = sign_up(name)
  expect book(desk, name, room_type, check_in, check_out, requires: requires).status() == 201
  expect redeem(guest, code_for(desk, name)).status() == 201
  guest
}

// Opens a round for some arrival dates. It usually closes three hours into the scene.
pub fn open_round(
  desk: TestClient,
  first: Int,
  last: Int,
  closes_at: Str = "2035-05-31T12:00:00Z",
) -> Reply {
  form = json.object().put("first_arrival", june(first)).put("last_arrival", june(last))
  desk.post("/desk/rounds", form.put("closes_at", closes_at).finish())
}

// `nightly` is sent as it's written.
pub fn make_offer(guest: TestClient, reference: Str, to: Str, nightly: Str) -> Reply {
  guest.put("/bookings/{reference}/offers/{to}", "\{\"nightly\":{nightly}}")
}

pub fn withdraw_offer(guest: TestClient, reference: Str, to: Str) -> Reply {
  guest.delete("/bookings/{reference}/offers/{to}")
}

// Closes a round early, and waits for its results.
pub fn close_round(desk: TestClient, round: Str) {
  expect desk.post("/desk/rounds/{round}/close", "").status() == 202
  await_results(desk, round)
}

pub fn await_results(desk: TestClient, round: Str) {
  expect becomes_true(15m, () => desk.get("/desk/rounds/{round}").text_at("status") == "settled")
}

// What the guest is told of their latest offer for a room type, as in "won" or "lost no_room".
pub fn result_for(guest: TestClient, to: Str) -> Text {
  reply = guest.get("/offers")
  for i in 0..reply.int_at("offers.size") {
    if reply.text_at("offers.{i}.to") != to { continue }
    status = reply.text_at("offers.{i}.status")
    return if status == "lost" { "lost {reply.text_at("offers.{i}.reason")}" } else { status }
  }

  "no offer"
}

// Runs a scene in a hotel with ten step-free standard rooms and three suites, where A1 is a
// standard from 1 to 4 June. The scene is given the desk, and the id of a round that's open for it.
pub fn with_june_hotel(scene: fn(TestClient, Str)) {
  with_server(() => {
    desk = log_in("manager")
    expect put_room_type(desk, "standard", 1, rooms: 10, features: ["step-free"]).status() == 201
    expect put_room_type(desk, "suite", 2, rooms: 3).status() == 201
    expect book(desk, "A1", "standard", 1, 4, "Ann").status() == 201
    scene(desk, open_round(desk, 1, 7).text_at("id"))
  })
}
