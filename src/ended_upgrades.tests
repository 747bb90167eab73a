// The desk puts an upgraded guest back in the room type that she booked.
import tasks
import server/scenarios { kill, start }
import ./helpers/requests {
  book, charges_on, charges_path, close_round, counts, end_upgrade, make_offer, offers_of,
  open_round, put_room_type, refusal, results_of, set_nights, the_list,
}
import ./helpers/scenes { WonChain, restart_at, with_won_chain }

with scenarios

test "a chain is undone from its end, and its charges then stay as they are" {
  with_won_chain(hotel => {
    WonChain { desk, ann, round, .. } = hotel
    results = results_of(desk, round)
    refused = end_upgrade(desk, "A1")
    expect refusal(refused) == "409 sold_out" and refused.text_at("message").contains("2035-06-02")
    expect the_list(desk) == "B2 due 80.00, A1 due 200.00, total 280.00"
    expect ann.get("/bookings/A1").text_at("upgrade.to") == "suite"
    expect hotel.bo.get("/bookings/B2").text_at("upgrade.to") == "deluxe"

    expect end_upgrade(desk, "B2").status() == 200
    ended = end_upgrade(desk, "A1")
    expect ended.status() == 200 and not ended.contains("upgrade")
    expect ann.get("/bookings/A1").body == ended.body
    expect counts(desk, "deluxe", "booked", 1, 4) == [1, 1, 1, 1]
    expect counts(desk, "suite", "booked", 1, 4) == [0, 0, 0, 0]
    expect the_list(desk) == "B2 ended 0.00, A1 ended 0.00, total 0.00"
    expect end_upgrade(desk, each("A1", "Z9")).status() == 404
    expect results_of(desk, round) == results

    listed = desk.get(charges_path()).body
    expect book(desk, "A1", "deluxe", 10, 12, "Ann").status() == 200
    expect desk.get(charges_path()).body == listed
    expect desk.delete("/desk/bookings/A1").status() == 204
    expect desk.get(charges_path()).body == listed
  })
}

test "ending an upgrade may use a held room" {
  with_won_chain(hotel => {
    desk = hotel.desk
    expect set_nights(desk, "deluxe", 2, 3, rooms: 2, held: 1).status() == 200
    expect end_upgrade(desk, "A1").status() == 200
    expect counts(desk, "deluxe", "booked", 1, 4) == [1, 2, 2, 1]
    expect counts(desk, "deluxe", "spare", 1, 4) == [0, -1, -1, 0]
    expect hotel.bo.get("/bookings/B2").text_at("upgrade.to") == "deluxe"
  })
}

test "a lost feature is named before a full room type, and being too late before either" {
  with_won_chain(hotel => {
    desk = hotel.desk
    expect book(desk, "A1", "deluxe", 1, 5, "Ann", requires: ["step-free"]).status() == 200
    expect put_room_type(desk, "deluxe", 2, rooms: 1).status() == 200
    expect refusal(end_upgrade(desk, "A1")) == "409 missing_feature"
    expect refusal(end_upgrade(restart_at("2035-06-02T00:00:00Z"), "A1")) == "409 too_late"
  })
}

test "a guest whose upgrade was ended may win again, and then has two charges" {
  with_won_chain(hotel => {
    WonChain { desk, bo, .. } = hotel
    expect end_upgrade(desk, "B2").status() == 200
    round = open_round(desk, 1, 7).text_at("id")
    expect make_offer(bo, "B2", "deluxe", "30").status() == 201
    close_round(desk, round)
    for _ in 0..2 {
      expect the_list(desk) == "B2 ended 0.00, B2 due 60.00, A1 due 200.00, total 260.00"
      first = desk.get("{charges_path()}&limit=1")
      second = desk.get("{charges_path()}&limit=1&cursor={first.text_at("next")}")
      third = desk.get("{charges_path()}&limit=1&cursor={second.text_at("next")}")
      expect charges_on(first) == "B2 ended 0.00, total 260.00" and not first.contains("guest_name")
      expect charges_on(second) == "B2 due 60.00, total 260.00"
      expect charges_on(third) == "A1 due 200.00, total 260.00" and not third.contains("next")
      expect offers_of(bo) == ["won 60.00: due 60.00", "won 80.00: ended 0.00"]
      kill()
      start([])
    }
  })
}

test "an upgrade can be ended on its check-in date, but not after it" {
  with_won_chain(_ => {
    desk = restart_at("2035-06-02T12:00:00Z")
    expect refusal(end_upgrade(desk, "A1")) == "409 too_late"
    expect end_upgrade(desk, "B2").status() == 200
  })
}

test "when two clerks end an upgrade as a third sells the last room, one gets the room" {
  with_won_chain(hotel => {
    desk = hotel.desk
    expect end_upgrade(desk, "B2").status() == 200
    statuses = simulate(only: [], () => tasks.map_index(3, i => {
      if i == 0 { book(desk, "C3", "deluxe", 4, 6, "Cy") } else { end_upgrade(desk, "A1") }
    })).map(reply => reply.status())

    if statuses[0] == 201 {
      expect statuses.sorted() == [201, 409, 409]
      expect the_list(desk) == "B2 ended 0.00, A1 due 200.00, total 200.00"
    } else {
      expect statuses.sorted() == [200, 404, 409]
      expect the_list(desk) == "B2 ended 0.00, A1 ended 0.00, total 0.00"
    }

    expect counts(desk, "deluxe", "booked", 1, 4)[3] == 1
  })
}
