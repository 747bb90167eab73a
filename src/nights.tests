import server/scenarios { TestClient }
import ./scenes { book, refusal, set_nights, spare_rooms, with_hotel }

with scenarios

test "each night shows its rooms, less those that are held or booked" {
  with_hotel(desk => {
    expect book(desk, "A", "standard", 10, 12).status() == 201
    expect set_nights(desk, "standard", 11, 12, held: 1).status() == 200
    expect spare_rooms(desk, "standard", 9, 13) == [2, 1, 0, 1, 2]

    // A held room can be sold, and stays held until the desk says otherwise.
    expect book(desk, "B", "standard", 11, 12).status() == 201
    expect set_nights(desk, "standard", 11, 11, held: 1).json_at("nights.0")
      == `{"night":"2027-03-11","rooms":2,"held":1,"booked":2,"spare":-1}`

    expect set_nights(desk, "standard", 11, 12).status() == 200
    expect spare_rooms(desk, "standard", 9, 13) == [2, 1, 0, 2, 2]
  })
}

test "a room that's out of service can't be booked, even if it already is" {
  with_hotel(desk => {
    expect book(desk, "A", "suite", 10, 11).status() == 201
    expect set_nights(desk, "suite", 10, 11, rooms: 0).status() == 200
    expect spare_rooms(desk, "suite", 10, 12) == [-1, 0, 1]
    expect refusal(book(desk, "B", "suite", 11, 13)) == "409 sold_out"
  })
}

test "a range of nights has to be in order, within a year and for a known room type" {
  with_hotel(desk => {
    expect set_nights(desk, "suite", 11, 10).status() == 400
    expect set_nights(desk, "attic", 10, 10).status() == 404
    path = "/desk/room-types/suite/nights"
    expect desk.get("{path}?first_night=2027-03-01&last_night=2028-02-29").status() == 200
    expect desk.get("{path}?first_night=2027-03-01&last_night=2028-03-01").status() == 400
    expect desk.get("{path}?first_night=9999-12-31&last_night=9999-12-31").status() == 400
  })
}
