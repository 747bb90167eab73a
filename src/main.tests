// Tests of the whole server: races, crashes, and who may use each route.
import tasks
import server/access_test { Customer }
import server/request_search
import server/scenarios { power_loss, start }
import ./helpers/requests {
  await_results, book, close_round, code_for, counts, log_in, make_offer, open_round, put_room_type,
  redeem, result_for, set_nights, withdraw_offer,
}
import ./helpers/scenes { guest_with, with_hotel }

with scenarios

test "whatever fails at closing, the round is settled once and in full" {
  set_time_limit(5m)
  with_hotel(desk => {
    ann = guest_with(desk, "ann", "deluxe", 10, 12)
    bo = guest_with(desk, "bo", "standard", 10, 12)
    round = open_round(desk, 10, 19).text_at("id")
    expect make_offer(ann, "ann", "suite", "50").status() == 201
    expect make_offer(bo, "bo", "deluxe", "40").status() == 201
    simulate(() => {
      _ = desk.post("/desk/rounds/{round}/close", "")
      scenarios.wait(2s)
    })

    close_round(desk, round)
    power_loss()
    start([])
    expect result_for(ann, "suite") == "won" and result_for(bo, "deluxe") == "won"
    expect desk.get("/desk/rounds/{round}").json_at("summary.total") == "180.00"
    expect desk.get("/desk/rounds/{round}/chains").int_at("chains.size") == 1
    expect counts(desk, "suite", "spare", 10, 11) == [0, 0]
  })
}

test "a late sale and a changed offer that race with closing each count in full or not at all" {
  set_time_limit(5m)
  with_hotel(desk => {
    ann = guest_with(desk, "ann", "deluxe", 10, 12)
    bo = guest_with(desk, "bo", "standard", 10, 12)
    round = open_round(desk, 10, 19).text_at("id")
    expect make_offer(ann, "ann", "suite", "50").status() == 201
    expect make_offer(bo, "bo", "deluxe", "40").status() == 201

    // Settling takes more steps than a sale, so it seldom comes first unless the sale is held back.
    holds_back_sale = each(false, true)
    statuses = simulate(only: [], () => tasks.map_index(3, i => match i {
      0 => desk.post("/desk/rounds/{round}/close", "").status()
      1 => {
        if holds_back_sale { _ = tasks.sleep(1s) }
        book(desk, "late", "suite", 11, 13).status()
      }
      else => make_offer(ann, "ann", "suite", "70").status()
    }))

    await_results(desk, round)
    expect statuses[0] == 202 and statuses[1] is 201 | 409 and statuses[2] is 200 | 409
    expect counts(desk, "suite", "spare", 11, 11) == [0]
      and counts(desk, "deluxe", "spare", 11, 11) == [0]
    expected = if statuses[1] == 201 { "lost no_room" } else { "won" }
    expect result_for(ann, "suite") == expected and result_for(bo, "deluxe") == expected
    if expected == "won" {
      expect ann.get("/bookings/ann").json_at("upgrade.nightly")
        == if statuses[2] == 200 { "70.00" } else { "50.00" }
    }
  })
}

fn with_busy_hotel(scene: fn()) {
  with_hotel(desk => {
    expect set_nights(desk, "standard", 10, 25, rooms: 9).status() == 200
    expect open_round(desk, 20, 25, "2035-06-19T12:00:00Z").status() == 201
    scene()
  })
}

// A guest with the results of one round, and an offer in the round that's open.
fn set_up_customer(name: Str) -> Customer {
  desk = log_in("manager")

  // The access test takes a route's query from the first request that it sees work.
  expect book(desk, "{name}-confirmed", "standard", 26, 27, query: "?confirm=true").status() == 201

  guest = guest_with(desk, name, "standard", 10, 12)
  round = open_round(desk, 10, 19).text_at("id")
  expect make_offer(guest, guest.name, "deluxe", "30").status() == 201
  expect make_offer(guest, guest.name, "suite", "40").status() == 201
  close_round(desk, round)

  expect desk.get("/desk/charges?first_departure=2035-06-01&last_departure=2035-06-30").status()
    == 200

  later = "{name}-later"
  expect book(desk, later, "standard", 20, 22).status() == 201
  expect redeem(guest, code_for(desk, later)).status() == 201
  expect make_offer(guest, later, "deluxe", "15").status() == 201
  expect withdraw_offer(guest, later, "deluxe").status() == 204
  expect make_offer(guest, later, "suite", "25").status() == 201

  // The access test tries only the fields that it has seen work.
  features: List<Text> = ["cot", "bath"]
  expect put_room_type(desk, "annex", 0, rooms: 1, features: features).status() is 200 | 201
  extra = book(desk, "{name}-extra", "annex", 26, 27, requires: features, overbook: true)
  expect extra.status() == 201

  expect desk.put("/desk/staff/{name}", "").status() == 204
  expect desk.delete("/desk/staff/{name}").status() == 204

  spare = log_in(name)
  Customer {
    people: [guest],
    staff: [desk],
    staff_only: ["/desk/*"],
    leavers: [(spare, spare.new_request("POST", "/logout", ""))],
  }
}

test "each route keeps guests apart, and the desk's routes refuse them" {
  set_time_limit(5m)

  // A booking's code is meant to work for whoever the desk hands it to.
  access_test.run(with_busy_hotel, set_up_customer, [:shared_input("POST /bookings", "code")])
}

test "no sequence of requests breaks a rule" (seed: request_search.Seed) {
  set_time_limit(5m)
  request_search.run(with_busy_hotel, seed, set_up_customer)
}
