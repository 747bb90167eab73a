import server/scenarios { kill, start, wait }
import ./helpers/calendar { day_for }
import ./helpers/requests { close_round, make_offer, open_round, refusal, result_for }
import ./helpers/scenes { with_ann_and_bo, with_hotel }

with scenarios

test "a round closes by itself, even if the server was down at the time" {
  with_hotel(desk => {
    round = open_round(desk, 10, 19).text_at("id")
    path = "/desk/rounds/{round}"
    wait(2h)
    expect desk.get(path).text_at("status") == "open"
    kill()
    wait(2h)
    start([])
    wait(5s)
    expect desk.get(path).text_at("status") == "settled"
    expect desk.get(path).text_at("closes_at").starts_with("2035-05-31T12:00:00")
  })
}

test "the desk can close a round early, and doing so again changes nothing" {
  with_hotel(desk => {
    round = open_round(desk, 10, 19).text_at("id")
    path = "/desk/rounds/{round}"
    closed_at = desk.post("{path}/close", "").text_at("closes_at")
    expect closed_at.starts_with("2035-05-31T09:")
    wait(1h)
    expect desk.post("{path}/close", "").text_at("closes_at") == closed_at
    expect desk.post("/desk/rounds/none/close", "").status() == 404
  })
}

test "a round closes in the future, and an hour before its first stay begins" {
  with_hotel(desk => {
    expect open_round(desk, 10, 12, "2035-05-31T08:00:00Z").status() == 400
    expect open_round(desk, 10, 12, "2035-06-09T23:00:01Z").status() == 400
    expect open_round(desk, 12, 10, "2035-06-09T23:00:00Z").status() == 400
    expect open_round(desk, 10, 12, "2035-06-09T23:00:00Z").status() == 201
  })
}

test "a round has 1 to 366 arrival dates, on each of which a stay can begin" {
  with_hotel(desk => {
    end = day_for("9999-12-31")
    expect open_round(desk, 1, 367).status() == 400
    expect open_round(desk, 1, 366).text_at("last_arrival") == "2036-05-31"
    expect open_round(desk, end - 1, end).status() == 400
    expect open_round(desk, end - 1, end - 1).text_at("last_arrival") == "9999-12-30"
  })
}

test "unsettled rounds share no arrival date" {
  with_hotel(desk => {
    expect open_round(desk, 10, 12).status() == 201
    for (first, last) in [(8, 10), (12, 14), (11, 11), (9, 13)] {
      expect refusal(open_round(desk, first, last)) == "409 rounds_overlap"
    }

    expect open_round(desk, 8, 9).status() == 201 and open_round(desk, 13, 14).status() == 201
    expect desk.get("/desk/rounds").text_at("rounds.0.last_arrival") == "2035-06-14"
  })
}

test "a chain never spans two rounds, and a later round has the room that an earlier one freed" {
  with_ann_and_bo((desk, ann, bo) => {
    anns = open_round(desk, 1, 1).text_at("id")
    bos = open_round(desk, 2, 2).text_at("id")
    expect make_offer(ann, "A1", "suite", "50").status() == 201
    expect make_offer(bo, "B2", "deluxe", "40").status() == 201
    for (round, total) in [(bos, "0.00"), (anns, "200.00")] {
      close_round(desk, round)
      expect desk.get("/desk/rounds/{round}").json_at("summary.total") == total
      expect result_for(bo, "deluxe") == "lost no_room"
    }

    later = open_round(desk, 2, 2).text_at("id")
    expect make_offer(bo, "B2", "deluxe", "40").status() == 201
    close_round(desk, later)
    expect result_for(bo, "deluxe") == "won"
    chains = desk.get("/desk/rounds/{later}/chains")
    expect chains.int_at("chains.size") == 1 and chains.int_at("chains.0.moves.size") == 1
    expect chains.text_at("chains.0.moves.0.offer.booking") == "B2"
    expect chains.json_at("chains.0.moves.0.takes_room_of") == "[]"
  })
}
