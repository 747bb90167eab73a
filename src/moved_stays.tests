// The desk shortens an upgraded stay, or moves it to other dates.
import tasks
import server/scenarios { TestClient, kill, start }
import ./helpers/calendar { day_for, june }
import ./helpers/requests {
  book, charges_on, charges_path, counts, end_upgrade, offers_of, put_room_type, refusal,
  results_of, set_nights, the_list,
}
import ./helpers/scenes { WonChain, restart_at, with_won_chain }

with scenarios

fn charges_for(desk: TestClient, day: Int) -> Text { charges_on(desk.get(charges_path(day, day))) }

// The dates of one item of a reply, such as "charges.0".
fn dates_at(reply: scenarios.Reply, item: Str) -> (Text, Text) {
  (reply.text_at("{item}.check_in"), reply.text_at("{item}.check_out"))
}

test "a shorter stay keeps its upgrade and frees the dropped nights, and can't grow again" {
  with_won_chain(hotel => {
    WonChain { desk, ann, round, .. } = hotel
    results = results_of(desk, round)
    upgrade = `{"to":"suite","nightly":50.00,"total":100.00,"offered_by_holder":true}`
    saved = book(desk, "A1", "deluxe", 2, 4, "Ann")
    expect saved.status() == 200 and saved.json_at("upgrade") == upgrade
    expect ann.get("/bookings/A1").json_at("upgrade") == upgrade
    expect counts(desk, "suite", "booked", 1, 4) == [0, 1, 1, 0]
    expect ann.get("/offers").text_at("offers.0.status") == "won"
    expect ann.get("/offers").json_at("offers.0.total") == "200.00"
    expect results_of(desk, round) == results

    for (check_in, check_out) in [(1, 4), (2, 5), (1, 5), (10, 13)] {
      expect refusal(book(desk, "A1", "deluxe", check_in, check_out, "Ann"))
        == "409 already_upgraded"
    }

    expect refusal(book(desk, "A1", "standard", 2, 3, "Ann")) == "409 already_upgraded"
    expect book(desk, "C3", "suite", 4, 5, "Cy").status() == 201
  })
}

test "a stay can be shortened after it has begun, and after its suite has flooded" {
  with_won_chain(_ => {
    desk = restart_at("2035-06-02T12:00:00Z")
    expect put_room_type(desk, "suite", 3, rooms: 0).status() == 200
    saved = book(desk, "A1", "deluxe", 1, 3, "Ann")
    expect saved.status() == 200 and saved.json_at("upgrade.total") == "100.00"
  })
}

test "a stay that's put back a day keeps its upgrade, and its charge moves with it" {
  with_won_chain(hotel => {
    WonChain { desk, ann, bo, round } = hotel
    (results, bos_booking) = (results_of(desk, round), bo.get("/bookings/B2").body)
    saved = book(desk, "A1", "deluxe", 2, 6, "Ann")
    expect saved.status() == 200
    expect saved.json_at("upgrade")
      == `{"to":"suite","nightly":50.00,"total":200.00,"offered_by_holder":true}`

    for _ in 0..2 {
      expect ann.get("/bookings/A1").body == saved.body
      expect counts(desk, "suite", "booked", 1, 5) == [0, 1, 1, 1, 1]
      expect the_list(desk) == "B2 due 80.00, A1 due 200.00, total 280.00"
      expect dates_at(desk.get(charges_path()), "charges.1") == (june(2), june(6))
      expect charges_for(desk, 5) == "total 0.00"
      expect offers_of(ann) == ["won 200.00: due 200.00"]
      expect dates_at(ann.get("/offers"), "offers.0") == (june(1), june(5))
      expect results_of(desk, round) == results
      expect bo.get("/bookings/B2").body == bos_booking
      kill()
      start([])
    }
  })
}

test "a stay may move clear of its old dates and its round, but can't get its nights back" {
  with_won_chain(hotel => {
    desk = hotel.desk
    saved = book(desk, "A1", "deluxe", 10, 12, "Ann")
    expect saved.status() == 200 and saved.json_at("upgrade.total") == "100.00"
    expect the_list(desk) == "B2 due 80.00, total 80.00"
    expect charges_for(desk, 12) == "A1 due 100.00, total 100.00"
    expect offers_of(hotel.ann) == ["won 200.00: due 100.00"]
    expect refusal(book(desk, "A1", "deluxe", 10, 13, "Ann")) == "409 already_upgraded"
  })
}

test "a move needs the upgraded room type on its new nights, and a refusal changes nothing" {
  with_won_chain(hotel => {
    desk = hotel.desk
    expect book(desk, "C3", "suite", 5, 7, "Cy").status() == 201
    (booking, listed) = (desk.get("/desk/bookings/A1").body, desk.get(charges_path()).body)
    expect refusal(book(desk, "A1", "deluxe", 2, 6, "Ann")) == "409 sold_out"
    expect refusal(book(desk, "A1", "deluxe", 1, 6, "Ann")) == "409 already_upgraded"
    expect refusal(book(desk, "A1", "standard", 2, 6, "Ann")) == "409 already_upgraded"
    expect desk.get("/desk/bookings/A1").body == booking
    expect desk.get(charges_path()).body == listed

    expect book(desk, "A1", "deluxe", day_for("2035-05-31"), 4, "Ann").status() == 200
    expect the_list(desk) == "A1 due 200.00, B2 due 80.00, total 280.00"
  })
}

test "a move doesn't need the booked room type, though ending the upgrade does" {
  with_won_chain(hotel => {
    desk = hotel.desk
    expect book(desk, "C3", "deluxe", 5, 7, "Cy").status() == 201
    expect book(desk, "A1", "deluxe", 3, 7, "Ann").status() == 200
    refused = end_upgrade(desk, "A1")
    expect refusal(refused) == "409 sold_out" and refused.text_at("message").contains("2035-06-03")
  })
}

test "a move frees its old nights at once, and a canceled charge keeps the new ones" {
  with_won_chain(hotel => {
    desk = hotel.desk
    saved = book(desk, "B2", "standard", 10, 12, "Bo")
    expect saved.status() == 200 and saved.text_at("upgrade.to") == "deluxe"
    expect saved.json_at("upgrade.total") == "80.00"
    expect end_upgrade(desk, "A1").status() == 200
    expect desk.delete("/desk/bookings/B2").status() == 204
    expect the_list(desk) == "A1 ended 0.00, total 0.00"
    expect charges_for(desk, 12) == "B2 canceled 0.00, total 0.00"
    expect dates_at(desk.get(charges_path(12, 12)), "charges.0") == (june(10), june(12))
  })
}

test "a stay that has begun can move, and being too late goes by its new check-in date" {
  with_won_chain(_ => {
    desk = restart_at("2035-06-02T12:00:00Z")
    expect refusal(end_upgrade(desk, "A1")) == "409 too_late"
    saved = book(desk, "A1", "deluxe", 4, 7, "Ann")
    expect saved.status() == 200 and saved.json_at("upgrade.total") == "150.00"
    expect end_upgrade(desk, "A1").status() == 200
  })
}

test "a move takes no held room and oversells nothing, even with overbook" {
  with_won_chain(hotel => {
    desk = hotel.desk
    if each(true, false) {
      expect set_nights(desk, "suite", 5, 5, rooms: 1, held: 1).status() == 200
    } else {
      expect book(desk, "C3", "suite", 5, 7, "Cy").status() == 201
    }

    overbook = each(true, false)
    refused = book(desk, "A1", "deluxe", 2, 6, "Ann", overbook: overbook)
    expect refusal(refused) == "409 sold_out" and refused.text_at("message").contains(june(5))
    expect charges_for(desk, 5) == "A1 due 200.00, total 200.00"

    expect set_nights(desk, "suite", 5, 5, rooms: 2, held: 0).status() == 200
    expect book(desk, "A1", "deluxe", 2, 6, "Ann", overbook: overbook).status() == 200
  })
}

test "a move keeps the nights that it had, even if their rooms are now held or flooded" {
  with_won_chain(hotel => {
    desk = hotel.desk
    expect set_nights(desk, "suite", 2, 2, rooms: 1, held: 1).status() == 200
    expect set_nights(desk, "suite", 3, 3, rooms: 0, held: 0).status() == 200
    expect book(desk, "A1", "deluxe", 2, 6, "Ann").status() == 200
    expect counts(desk, "suite", "spare", 1, 5) == [1, -1, -1, 0, 0]
  })
}

test "a past stay can't move into a room type that has since lost a required feature" {
  with_won_chain(hotel => {
    expect book(hotel.desk, "A1", "deluxe", 1, 5, "Ann", requires: ["step-free"]).status() == 200
    desk = restart_at("2035-06-06T00:00:00Z")
    expect put_room_type(desk, "suite", 3, rooms: 1).status() == 200
    expect refusal(book(desk, "A1", "deluxe", 10, 12, "Ann")) == "409 stay_over"
    confirmed = book(desk, "A1", "deluxe", 10, 12, "Ann", query: "?confirm=true")
    expect refusal(confirmed) == "409 missing_feature"
  })
}

test "when a move races with a sale of the last suite, one gets it, and the charge agrees" {
  with_won_chain(hotel => {
    desk = hotel.desk
    statuses = simulate(only: [], () => tasks.map_index(2, i => {
      if i == 0 {
        book(desk, "A1", "deluxe", 3, 6, "Ann")
      } else {
        book(desk, "C3", "suite", 5, 7, "Cy")
      }
    })).map(reply => reply.status())

    if statuses[0] == 200 {
      expect statuses[1] == 409 and counts(desk, "suite", "booked", 1, 6) == [0, 0, 1, 1, 1, 0]
      expect the_list(desk) == "B2 due 80.00, A1 due 150.00, total 230.00"
    } else {
      expect statuses == [409, 201] and counts(desk, "suite", "booked", 1, 6) == [1, 1, 1, 1, 1, 1]
      expect the_list(desk) == "B2 due 80.00, A1 due 200.00, total 280.00"
    }
  })
}

test "a sale, a move and an ending each say which room type is full" {
  with_won_chain(hotel => {
    desk = hotel.desk
    sale = book(desk, "C3", "suite", 4, 6, "Cy")
    expect book(desk, "C3", "suite", 6, 8, "Cy").status() == 201
    for (refused, message) in [
      (sale, "that room type is full on a night of the stay"),
      (
        book(desk, "A1", "deluxe", 4, 8, "Ann"),
        "the upgraded room type has no spare room on 2035-06-06",
      ),
      (end_upgrade(desk, "A1"), "the booked room type is full on 2035-06-02"),
    ] {
      expect refusal(refused) == "409 sold_out" and refused.text_at("message") == message
    }
  })
}

test "a move is refused for other terms, then for a missing feature, and then for a full night" {
  with_won_chain(hotel => {
    desk = hotel.desk
    expect refusal(book(desk, "A1", "attic", 1, 5, "Ann")) == "409 already_upgraded"
    expect book(desk, "C3", "attic", 1, 5, "Cy").status() == 400
    expect book(desk, "C3", "suite", 5, 7, "Cy").status() == 201
    (cot, nothing): (List<Text>, List<Text>) = (["cot"], [])
    for (check_out, requires, code) in [
      (7, cot, "already_upgraded"),
      (6, cot, "missing_feature"),
      (6, nothing, "sold_out"),
    ] {
      expect refusal(book(desk, "A1", "deluxe", 2, check_out, "Ann", requires)) == "409 {code}"
    }
  })
}

test "an upgrade stands, and can be shortened, when its room type loses its rank and its rooms" {
  with_won_chain(hotel => {
    desk = hotel.desk
    expect put_room_type(desk, "suite", 0, rooms: 0).status() == 200
    expect hotel.ann.get("/bookings/A1").text_at("upgrade.to") == "suite"
    expect counts(desk, "suite", "spare", 1, 4) == [-1, -1, -1, -1]
    expect the_list(desk) == "B2 due 80.00, A1 due 200.00, total 280.00"
    saved = book(desk, "A1", "deluxe", 1, 3, "Ann")
    expect saved.status() == 200 and saved.json_at("upgrade.total") == "100.00"
  })
}
