// Runs the largest rounds through the built server, on real sockets and files. It starts in an
// empty folder, with the program's path in PROGRAM, a free port in PORT, and its address in URL.
import exec
import json
import random
import settings
import tasks
import time { Date }
import web

const password = "a long password"

// Starts the server, and waits until it says that it's ready.
fn start() -> exec.Child {
  program = settings.program("PROGRAM") else panic("PROGRAM isn't set")
  options = exec.Start {
    output: :pipe,
    error: :discard,
    overrides: exec.any_environment(),
    settings: [
      exec.EnvVar { name: "MANAGER_NAME", value: "manager" },
      exec.EnvVar { name: "MANAGER_PASSWORD", value: password },
    ],
  }

  :started(server) = exec.start(program, options) else panic("the server didn't start")
  if Exec.stream(server, :output)?.next() is none { panic("the server didn't start") }
  server
}

fn call(api: web.Client, method: Str, path: Url, take body: json.Writer) -> json.Tree {
  json.decode<json.Tree>(api.request(path, web.Request { method, body: :json(body.finish()) }).body)
}

fn sign_in(path: Url, name: Str) -> web.Client {
  url = settings.url("URL") else panic("URL isn't set")
  api = web.Client { site: web.site(url) }
  reply = call(api, "POST", path, json.object().put("name", name).put("password", password))
  web.Client { ..api, auth: web.bearer_from_secret(copy reply.at("token").text(), url) }
}

// Days are counted from 2100, so that the stays are always in the future.
fn date(day: Int) -> Date { Date.from_day_number(47_482 + day) }

data Hotel { desk: web.Client, guest: web.Client }

// A booking, with a nightly offer for each of some room types.
data Bidder { reference: Text, room_type: Int, arrival: Int, nights: Int, offers: List<(Int, Int)> }

fn Hotel.enter(self, bidder: Bidder) {
  booking = json.object()
    .put("guest_name", "A Guest")
    .put("room_type", "t{bidder.room_type}")
    .put("check_in", date(bidder.arrival))
    .put("check_out", date(bidder.arrival + bidder.nights))
  _ = call(@desk, "PUT", "/desk/bookings/{bidder.reference}", booking)
  issued = call(@desk, "POST", "/desk/bookings/{bidder.reference}/code", json.object())
  _ = call(@guest, "POST", "/bookings", json.object().put("code", issued.at("code").text()))
  for (to, nightly) in bidder.offers {
    _ = call(
      @guest,
      "PUT",
      "/bookings/{bidder.reference}/offers/t{to}",
      json.object().put("nightly", nightly),
    )
  }
}

// Opens a round for a month of arrivals, and enters the bidders. They have to leave it too full
// for an offer from `extra`.
fn Hotel.fill_round(self, first_arrival: Int, bidders: [Bidder], extra: Bidder) -> Text {
  form = json.object()
    .put("first_arrival", date(first_arrival))
    .put("last_arrival", date(first_arrival + 29))
    .put("closes_at", "2099-01-01T00:00:00Z")
  round = copy call(@desk, "POST", "/desk/rounds", form).at("id").text()
  _ = tasks.map_index(16, worker => {
    for i in worker..bidders.size by 16 { @enter(bidders[i]) }
  })

  @enter(Bidder { ..extra, offers: [] })
  refused = @guest.send("/bookings/{extra.reference}/offers/t99", web.Request {
    method: "PUT",
    body: :json(`{"nightly":1}`),
  })

  if refused.status() != some(409) { panic("a full round took another offer") }
  round
}

fn Hotel.nights(self, room_type: Int, first: Int) -> json.Tree {
  @desk.get_json<json.Tree>(
    "/desk/room-types/t{room_type}/nights?first_night={date(first)}&last_night={date(first + 365)}"
  )
}

// Leaves each of the first ten room types with a few spare rooms on each of 45 nights.
fn Hotel.nearly_sell_out(self, edit rng: random.Rng) {
  for room_type in 0..10 {
    for day, night in @nights(room_type, 0).at("nights").items().list()[..45] {
      form = json.object().put("first_night", date(day)).put("last_night", date(day))
      rooms = night.at("booked").int() + 2 + rng.below(30)
      _ = call(
        @desk,
        "PUT",
        "/desk/room-types/t{room_type}/nights",
        form.put("rooms", rooms).put("held", 2),
      )
    }
  }
}

// Waits for the results, reads each report, and checks that they add up and oversell nothing.
fn Hotel.check_results(self, round: Str, first_night: Int, offers: Int) {
  began = Clock.monotonic()
  while @desk.get_json<json.Tree>("/desk/rounds/{round}").at("status").text() != "settled" {
    if Clock.monotonic() - began > 5m { panic("the round wasn't settled") }
    _ = tasks.sleep(100ms)
  }

  summary = @desk.get_json<json.Tree>("/desk/rounds/{round}").at("summary")
  Console.print("{summary.json()} in {Clock.monotonic() - began}")
  upgrades = summary.at("upgrades").int()
  if upgrades == 0 { panic("nobody won") }
  if @count(round, "offers", "offers", _ => 1) != offers { panic("an offer has no result") }
  if @count(round, "chains", "chains", chain => chain.at("moves").items().count()) != upgrades {
    panic("the chains don't have each winner once")
  }

  @check_charges(first_night + 1, upgrades, summary.at("total").json())
  if @count(round, "blocked-nights", "nights", _ => 1) == 0 { panic("no night blocked an offer") }
  for room_type in 0..100 {
    if @nights(room_type, first_night)
        .at("nights")
        .items()
        .any(night => night.at("spare").int() < 0) {
      panic("a room type is oversold")
    }
  }
}

// Reads the longest range of departures, which has to have all of a round's winners.
fn Hotel.check_charges(self, first: Int, upgrades: Int, total: Str) {
  (from, to) = (date(first), date(first + 365))
  var rows = 0, cursor = ""
  loop {
    page = @desk.get_json<json.Tree>(
      "/desk/charges?first_departure={from}&last_departure={to}&limit=500&cursor={cursor}"
    )
    if page.at("total_owed").json() != total { panic("the charges don't add up to the summary") }
    rows += page.at("charges").items().count()
    cursor = page.at("next").opt_text() else break
  }

  if rows != upgrades { panic("the charges don't have each winner once") }
}

// Moves each upgraded stay of 366 nights clear of its old dates, and then as much is owed for them.
fn Hotel.move_upgrades(self, from: Int, to: Int) {
  path: Url = "/desk/charges?first_departure={date(from + 366)}&last_departure={date(from + 366)}"
  page = @desk.get_json<json.Tree>(path)
  booking = json.object()
    .put("guest_name", "A Guest")
    .put("room_type", "t0")
    .put("check_in", date(to))
    .put("check_out", date(to + 366))
  began = Clock.monotonic()
  for charge in page.at("charges").items() {
    _ = call(@desk, "PUT", "/desk/bookings/{charge.at("booking").text()}", copy booking)
  }

  moved = page.at("charges").items().count()
  Console.print("moved {moved} stays in {Clock.monotonic() - began}")
  @check_charges(from + 366, 0, "0.00")
  @check_charges(to + 366, moved, page.at("total_owed").json())
}

// Ends each upgrade of the longest stays, and then nothing is owed for them.
fn Hotel.end_upgrades(self, check_out: Int) {
  path: Url = "/desk/charges?first_departure={date(check_out)}&last_departure={date(check_out)}"
  page = @desk.get_json<json.Tree>(path)
  for charge in page.at("charges").items() {
    _ = call(@desk, "DELETE", "/desk/bookings/{charge.at("booking").text()}/upgrade", json.object())
  }

  @check_charges(check_out, page.at("charges").items().count(), "0.00")
}

fn Hotel.count(
  self,
  round: Str,
  report: Str,
  field: Str,
  size_of: fn(json.Node) -> Int fails json.Error,
) -> Int {
  var total = 0, cursor = ""
  loop {
    page = @desk.get_json<json.Tree>("/desk/rounds/{round}/{report}?limit=500&cursor={cursor}")
    for item in page.at(field).items() { total += size_of(item) }

    cursor = page.at("next").opt_text() else return total
  }
}

fn main() {
  var server = start(), rng = random.new(1)
  hotel = Hotel { desk: sign_in("/login", "manager"), guest: sign_in("/join", "ann") }
  for rank in 0..100 {
    form = json.object()
      .put("name", "A room")
      .put("rank", rank)
      .put("rooms", if rank < 10 { 2000 } else { rank % 2 })
    _ = call(hotel.desk, "PUT", "/desk/room-types/t{rank}", form)
  }

  // The most offers: 5,000 of them, for nearly as many nights as a round may have.
  many = List.filled_by(2500, i => {
    room_type = min(rng.below(8), rng.below(8))
    offers: List<(Int, Int)> = [
      (room_type + 1, 10 + rng.below(50)),
      (room_type + 2, 30 + rng.below(80)),
    ]
    Bidder { reference: "m{i}", room_type, arrival: rng.below(30), nights: 5 + i % 10, offers }
  })

  busy = hotel.fill_round(0, many, Bidder { ..many[0], reference: "one-more" })
  hotel.nearly_sell_out(edit rng)
  _ = call(hotel.desk, "POST", "/desk/rounds/{busy}/close", json.object())

  // The server is killed as it settles, and has to start again.
  _ = exec.stop(server, :kill, 0s)
  server = start()
  hotel.check_results(busy, 0, 5000)

  // The longest stays: 136 offers of 366 nights, across 90 room types, of which half have no rooms.
  long = List.filled_by(136, i => {
    Bidder {
      reference: "l{i}",
      room_type: 0,
      arrival: 1000,
      nights: 366,
      offers: [(10 + i % 90, 10_000_000 - i)],
    }
  })

  quiet = hotel.fill_round(1000, long, Bidder { ..long[0], reference: "one-longer" })
  _ = call(hotel.desk, "POST", "/desk/rounds/{quiet}/close", json.object())
  hotel.check_results(quiet, 1000, 136)
  hotel.move_upgrades(1000, 2000)
  hotel.end_upgrades(2366)
  if exec.stop(server, :term, 10s) is not :exited(0) { panic("the server didn't stop cleanly") }
}
