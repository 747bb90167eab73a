// What a scene sends to the server, and reads back. No request has more than one helper, and a
// plain GET or DELETE may have none. A date is a day of June 2035.
import json
import server/scenarios { Reply, TestClient, anonymous, as_user, becomes_true }
import ./calendar { june }

// These two return a client who is signed in.
pub fn sign_up(name: Str) -> TestClient {
  as_user(name).with_login(anonymous().post("/join", "name={name}&password={name}+password", :form))
}

pub fn log_in(name: Str) -> TestClient {
  as_user(name)
    .with_login(anonymous().post("/login", "name={name}&password={name}+password", :form))
}

pub fn put_room_type(
  desk: TestClient,
  code: Str,
  rank: Int,
  rooms: Int,
  held: Int = 0,
  features: List<Text> = [],
) -> Reply {
  form = json.object().put("name", code).put("rank", rank).put("features", features)
  desk.put("/desk/room-types/{code}", form.put("rooms", rooms).put("held", held).finish())
}

// Saves a booking. A field that isn't given isn't sent. `query` is as in "?confirm=true".
pub fn book(
  desk: TestClient,
  reference: Str,
  room_type: Str,
  check_in: Int,
  check_out: Int,
  name: Str = "A Guest",
  requires: List<Text>? = none,
  overbook: Bool? = none,
  query: Str = "",
) -> Reply {
  var form = json.object()
    .put("guest_name", name)
    .put("room_type", room_type)
    .put("check_in", june(check_in))
    .put("check_out", june(check_out))
  if requires is some(features) { form = form.put("requires", features) }
  if overbook is some(flag) { form = form.put("overbook", flag) }
  desk.put("/desk/bookings/{reference}{query}", form.finish())
}

// A count that isn't given isn't sent.
pub fn set_nights(
  desk: TestClient,
  code: Str,
  first: Int,
  last: Int,
  rooms: Int? = none,
  held: Int? = none,
) -> Reply {
  var form = json.object().put("first_night", june(first)).put("last_night", june(last))
  if rooms is some(count) { form = form.put("rooms", count) }
  if held is some(count) { form = form.put("held", count) }
  desk.put("/desk/room-types/{code}/nights", form.finish())
}

pub fn end_upgrade(desk: TestClient, reference: Str) -> Reply {
  desk.delete("/desk/bookings/{reference}/upgrade")
}

// Issues a code for a booking, and returns it.
pub fn code_for(desk: TestClient, reference: Str) -> Text {
  desk.post("/desk/bookings/{reference}/code", "").text_at("code")
}

pub fn redeem(guest: TestClient, code: Str) -> Reply {
  guest.post("/bookings", json.object().put("code", code).finish())
}

// Opens a round for some arrival dates. It usually closes three hours into the scene.
pub fn open_round(
  desk: TestClient,
  first: Int,
  last: Int,
  closes_at: Str = "2035-05-31T12:00:00Z",
) -> Reply {
  form = json.object().put("first_arrival", june(first)).put("last_arrival", june(last))
  desk.post("/desk/rounds", form.put("closes_at", closes_at).finish())
}

// `nightly` is sent as it's written.
pub fn make_offer(guest: TestClient, reference: Str, to: Str, nightly: Str) -> Reply {
  guest.put("/bookings/{reference}/offers/{to}", "\{\"nightly\":{nightly}}")
}

pub fn withdraw_offer(guest: TestClient, reference: Str, to: Str) -> Reply {
  guest.delete("/bookings/{reference}/offers/{to}")
}

// Closes a round early, and waits for its results.
pub fn close_round(desk: TestClient, round: Str) {
  expect desk.post("/desk/rounds/{round}/close", "").status() == 202
  await_results(desk, round)
}

pub fn await_results(desk: TestClient, round: Str) {
  expect becomes_true(15m, () => desk.get("/desk/rounds/{round}").text_at("status") == "settled")
}

// The status and the error's code, as in "409 sold_out".
pub fn refusal(reply: Reply) -> Text { "{reply.status()} {reply.text_at("error")}" }

// One of a room type's counts, such as "booked" or "spare", on each night from `first` to `last`.
pub fn counts(desk: TestClient, code: Str, count: Str, first: Int, last: Int) -> List<Int> {
  range = "first_night={june(first)}&last_night={june(last)}"
  reply = desk.get("/desk/room-types/{code}/nights?{range}")
  List.filled_by(reply.int_at("nights.size"), i => reply.int_at("nights.{i}.{count}"))
}

// What the guest is told of their latest offer for a room type, as in "won" or "lost no_room".
pub fn result_for(guest: TestClient, to: Str) -> Text {
  reply = guest.get("/offers")
  for i in 0..reply.int_at("offers.size") {
    if reply.text_at("offers.{i}.to") != to { continue }
    status = reply.text_at("offers.{i}.status")
    return if status == "lost" { "lost {reply.text_at("offers.{i}.reason")}" } else { status }
  }

  "no offer"
}

// A round's summary and its three reports.
pub fn results_of(desk: TestClient, round: Str) -> List<Text> {
  reports: List<Text> = ["", "/chains", "/offers", "/blocked-nights"]
  reports.map(report => desk.get("/desk/rounds/{round}{report}").body)
}

pub fn charges_path(first: Int = 1, last: Int = 7) -> Text {
  "/desk/charges?first_departure={june(first)}&last_departure={june(last)}"
}

// A page of charges, as in "B2 due 80.00, A1 canceled 0.00, total 80.00".
pub fn charges_on(page: Reply) -> Text {
  rows = List.filled_by(page.int_at("charges.size"), i => {
    (booking, status) = (page.text_at("charges.{i}.booking"), page.text_at("charges.{i}.status"))
    "{booking} {status} {page.json_at("charges.{i}.owed")}, "
  })

  "{rows.join("")}total {page.json_at("total_owed")}"
}

pub fn the_list(desk: TestClient) -> Text { charges_on(desk.get(charges_path())) }

// A guest's offers, latest first, as in "won 200.00: due 100.00".
pub fn offers_of(guest: TestClient) -> List<Text> {
  reply = guest.get("/offers")
  List.filled_by(reply.int_at("offers.size"), i => {
    at = "offers.{i}"
    charge = "{reply.text_at("{at}.charge.status")} {reply.json_at("{at}.charge.owed")}"
    "{reply.text_at("{at}.status")} {reply.json_at("{at}.total")}: {charge}"
  })
}
