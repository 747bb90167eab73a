// The saves and cancellations that the desk has to confirm.
import tasks
import server/scenarios
import ./helpers/calendar { day_for, wait_until }
import ./helpers/requests {
  book, charges_on, charges_path, code_for, end_upgrade, redeem, refusal, sign_up, the_list,
}
import ./helpers/scenes { both_win, restart_at, with_ann_and_bo, with_won_chain }

with scenarios

test "another name is saved over a guest's booking only if that's confirmed" {
  with_ann_and_bo((desk, ann, _) => {
    as_it_was = ann.get("/bookings/A1").body
    expect refusal(book(desk, "A1", "deluxe", 3, 6, "Cy")) == "409 another_guest"
    expect refusal(book(desk, "A1", "deluxe", 1, 5, "Anne")) == "409 another_guest"
    expect refusal(book(desk, "A1", "deluxe", 1, 5, "Anne", query: "?confirm=false"))
      == "409 another_guest"
    expect book(desk, "A1", "deluxe", 1, 5, "Anne", query: "?confirm=maybe").status() == 400
    expect ann.get("/bookings/A1").body == as_it_was

    expect book(desk, "A1", "deluxe", 1, 5, "Anne", query: "?confirm=true").status() == 200
    expect ann.get("/bookings/A1").text_at("guest_name") == "Anne"
    expect refusal(book(desk, "A1", "deluxe", 1, 5, "Ann")) == "409 another_guest"

    expect desk.delete("/desk/bookings/A1").status() == 204
    expect book(desk, "A1", "deluxe", 3, 6, "Cy").status() == 201
    expect ann.get("/bookings/A1").status() == 404
  })
}

test "a name changes freely until a code is issued, and a confirmed change keeps the code" {
  with_ann_and_bo((desk, _, _) => {
    expect book(desk, "C3", "standard", 1, 3, "Cy").status() == 201
    expect book(desk, "C3", "standard", 1, 3, "Cyrus").status() == 200
    code = code_for(desk, "C3")
    expect refusal(book(desk, "C3", "standard", 1, 3, "Cy")) == "409 another_guest"
    expect book(desk, "C3", "standard", 1, 3, "Cy", query: "?confirm=true").status() == 200
    expect redeem(sign_up("cy"), code).text_at("guest_name") == "Cy"
  })
}

test "another_guest comes before the other conflicts, which confirming doesn't lift" {
  with_ann_and_bo((desk, ann, bo) => {
    cases: List<(Text, List<Text>?, Text)> = [
      ("deluxe", none, "409 sold_out"),
      ("standard", ["cot"], "409 missing_feature"),
    ]

    for (room_type, requires, next) in cases {
      expect refusal(book(desk, "B2", room_type, 2, 4, "Cy", requires)) == "409 another_guest"
      expect refusal(book(desk, "B2", room_type, 2, 4, "Cy", requires, query: "?confirm=true"))
        == next
    }

    expect book(desk, "B2", "attic", 2, 4, "Cy").status() == 400
    _ = both_win(desk, ann, bo)
    expect refusal(book(desk, "B2", "standard", 2, 5, "Cy")) == "409 another_guest"
    expect refusal(book(desk, "B2", "standard", 2, 5, "Cy", query: "?confirm=true"))
      == "409 already_upgraded"
  })
}

test "an upgraded stay that's over is canceled or moved only if that's confirmed" {
  with_won_chain(hotel => {
    (desk, past) = (hotel.desk, day_for("2025-06-01"))
    expect book(desk, "A1", "deluxe", past, past + 4, "Ann").status() == 200
    expect refusal(desk.delete("/desk/bookings/A1")) == "409 stay_over"
    expect refusal(desk.delete("/desk/bookings/A1?confirm=false")) == "409 stay_over"
    expect desk.delete("/desk/bookings/A1?confirm=maybe").status() == 400
    for (check_in, check_out, name) in [(past, past + 3, "Ann"), (1, 5, "Ann"), (1, 9, "Cy")] {
      expect refusal(book(desk, "A1", "deluxe", check_in, check_out, name)) == "409 stay_over"
    }

    expect refusal(book(desk, "A1", "deluxe", past, past + 4, "Cy")) == "409 another_guest"
    expect book(desk, "A1", "deluxe", past, past + 4, "Ann").status() == 200
    expect charges_on(desk.get(charges_path(past + 4, past + 4))) == "A1 due 200.00, total 200.00"

    expect refusal(book(desk, "A1", "deluxe", 1, 6, "Ann", query: "?confirm=true"))
      == "409 already_upgraded"
    moved = book(desk, "A1", "deluxe", 1, 5, "Ann", query: "?confirm=true")
    expect moved.status() == 200 and moved.json_at("upgrade.total") == "200.00"
  })
}

test "an upgraded stay is over from midnight on its check-out date, and no other stay is" {
  with_won_chain(_ => {
    desk = restart_at("2035-06-03T23:59:59Z")
    shortened = book(desk, "B2", "standard", 3, 4, "Bo")
    expect shortened.status() == 200 and shortened.json_at("upgrade.total") == "40.00"

    wait_until("2035-06-04T00:00:00Z")
    expect refusal(desk.delete("/desk/bookings/B2")) == "409 stay_over"
    expect refusal(end_upgrade(desk, "B2")) == "409 too_late"
    expect the_list(desk) == "B2 due 40.00, A1 due 200.00, total 240.00"
    expect desk.delete("/desk/bookings/B2?confirm=true").status() == 204
    expect the_list(desk) == "B2 canceled 0.00, A1 due 200.00, total 200.00"

    expect desk.delete("/desk/bookings/A1").status() == 204
    expect book(desk, "C3", "standard", 1, 3, "Cy").status() == 201
    expect book(desk, "C3", "standard", 1, 2, "Cy").status() == 200
    expect desk.delete("/desk/bookings/C3").status() == 204
  })
}

test "a confirmation covers its own request, and not one that races with it" {
  with_won_chain(hotel => {
    (desk, past) = (hotel.desk, day_for("2025-06-01"))
    expect book(desk, "A1", "deluxe", past, past + 4, "Ann").status() == 200
    replies = simulate(only: [], () => tasks.map_index(3, i => match i {
      0 => book(desk, "A1", "deluxe", past - 365, past - 361, "Anne", query: "?confirm=true")
      1 => book(desk, "A1", "deluxe", 1, 5, "Cy")
      else => desk.delete("/desk/bookings/A1")
    }))

    expect replies[0].status() == 200
    expect refusal(replies[1]) == "409 stay_over" and refusal(replies[2]) == "409 stay_over"
    expect hotel.ann.get("/bookings/A1").body == replies[0].body
  })
}

test "confirm takes other spellings of true and false, but can't be empty or repeated" {
  with_ann_and_bo((desk, _, _) => {
    expect refusal(book(desk, "A1", "deluxe", 1, 5, "Anne", query: "?confirm=no"))
      == "409 another_guest"
    expect book(desk, "A1", "deluxe", 1, 5, "Anne", query: "?confirm=").status() == 400
    expect book(desk, "A1", "deluxe", 1, 5, "Anne", query: "?confirm=true&confirm=true").status()
      == 400
    expect book(desk, "A1", "deluxe", 1, 5, "Anne", query: "?confirm=1").status() == 200
  })
}
