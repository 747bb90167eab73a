import tasks
import server/scenarios
import ./helpers/calendar { day_for, wait_until }
import ./helpers/requests {
  book, code_for, make_offer, open_round, put_room_type, redeem, refusal, sign_up,
}
import ./helpers/scenes { with_hotel }

with scenarios

test "the desk enters, changes and cancels a booking" {
  with_hotel(desk => {
    expect book(desk, "A", "suite", 10, 12).status() == 201
    expect book(desk, "A", "suite", 11, 14).status() == 200
    expect desk.get("/desk/bookings/A").text_at("check_out") == "2035-06-14"
    expect book(desk, "B", "suite", 10, 11).status() == 201

    first = desk.get("/desk/bookings?limit=1")
    second = desk.get("/desk/bookings?cursor={first.text_at("next")}")
    expect first.text_at("bookings.0.reference") == "A"
    expect second.text_at("bookings.0.reference") == "B"

    expect desk.delete("/desk/bookings/A").status() == 204
    expect desk.delete("/desk/bookings/A").status() == 404
    expect book(desk, "C", "suite", 11, 14).status() == 201
  })
}

test "a booking needs a room type and a stay of 1 to 366 nights" {
  with_hotel(desk => {
    expect book(desk, "A", "attic", 10, 12).status() == 400
    expect book(desk, "A", "suite", 10, 10).status() == 400
    expect book(desk, "A", "suite", 12, 10).status() == 400
    expect book(desk, "A", "suite", 10, 10 + 367).status() == 400
    expect book(desk, "A", "suite", 10, 10 + 366).status() == 201
  })
}

test "the desk oversells a room type only when it says so" {
  with_hotel(desk => {
    expect book(desk, "A", "suite", 10, 12).status() == 201
    expect refusal(book(desk, "B", "suite", 11, 13)) == "409 sold_out"
    expect book(desk, "B", "suite", 12, 13).status() == 201
    expect refusal(book(desk, "A", "suite", 10, 13)) == "409 sold_out"
    expect book(desk, "A", "suite", 10, 13, overbook: true).status() == 200
  })
}

test "when three clerks sell the last room at once, one succeeds" {
  with_hotel(desk => {
    statuses = simulate(
      only: [],
      () => tasks.map_index(3, i => book(desk, "B{i}", "suite", 10, 12).status()),
    )
    expect statuses.sorted() == [201, 409, 409]
  })
}

test "a booking's room type has to have, and keep, the features that it requires" {
  with_hotel(desk => {
    expect refusal(book(desk, "A", "suite", 1, 2, requires: ["step-free"])) == "409 missing_feature"
    expect book(desk, "A", "deluxe", 1, 2, requires: ["step-free"]).status() == 201
    expect refusal(put_room_type(desk, "deluxe", 2, rooms: 1)) == "409 feature_in_use"
    expect put_room_type(desk, "standard", 1, rooms: 2).status() == 200

    wait_until("2035-06-03T09:00:00Z")
    expect put_room_type(desk, "deluxe", 2, rooms: 1).status() == 200
  })
}

test "a feature may be listed twice, and a stay may be in the far future" {
  with_hotel(desk => {
    expect book(desk, "A", "deluxe", 10, 12, requires: ["step-free", "step-free"]).status() == 201
    expect desk.delete("/desk/bookings/A").status() == 204
    last = day_for("9999-12-31")
    expect book(desk, "A", "suite", last - 1, last).text_at("check_out") == "9999-12-31"
  })
}

test "correcting a guest's name keeps the features that she requires, until they're cleared" {
  with_hotel(desk => {
    ann = sign_up("ann")
    expect open_round(desk, 1, 7).status() == 201
    expect book(desk, "A1", "standard", 1, 4, "Ann").status() == 201
    expect book(desk, "A1", "standard", 1, 4, "Ann", requires: ["step-free"]).status() == 200
    expect redeem(ann, code_for(desk, "A1")).status() == 201

    corrected = book(desk, "A1", "standard", 1, 4, "Anne", query: "?confirm=true")
    expect corrected.json_at("requires") == `["step-free"]`
    expect refusal(make_offer(ann, "A1", "suite", "50")) == "409 missing_feature"
    expect refusal(book(desk, "A1", "suite", 1, 4, "Anne")) == "409 missing_feature"
    with_null = `{"guest_name":"Ann","room_type":"standard","check_in":"2035-06-01",`
      + `"check_out":"2035-06-04","requires":null}`
    expect desk.put("/desk/bookings/A1", with_null).status() == 400

    expect book(desk, "A1", "standard", 1, 4, "Anne", requires: []).status() == 200
    expect make_offer(ann, "A1", "suite", "50").status() == 201
  })
}
