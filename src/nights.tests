import tasks
import server/scenarios { TestClient }
import ./helpers/requests {
  book, close_round, counts, make_offer, open_round, put_room_type, refusal, result_for, set_nights,
}
import ./helpers/scenes { guest_with, with_hotel }

with scenarios

test "each night shows its rooms, less those that are held or booked" {
  with_hotel(desk => {
    expect book(desk, "A", "standard", 10, 12).status() == 201
    expect set_nights(desk, "standard", 11, 12, held: 1).status() == 200
    expect counts(desk, "standard", "spare", 9, 13) == [2, 1, 0, 1, 2]

    // A held room can be sold, and stays held until the desk says otherwise.
    expect book(desk, "B", "standard", 11, 12).status() == 201
    expect set_nights(desk, "standard", 11, 11, held: 1).json_at("nights.0")
      == `{"night":"2035-06-11","rooms":2,"held":1,"booked":2,"spare":-1}`

    expect set_nights(desk, "standard", 11, 12).status() == 200
    expect counts(desk, "standard", "spare", 9, 13) == [2, 1, 0, 2, 2]
  })
}

test "a room that's out of service can't be booked, even if it already is" {
  with_hotel(desk => {
    expect book(desk, "A", "suite", 10, 11).status() == 201
    expect set_nights(desk, "suite", 10, 11, rooms: 0).status() == 200
    expect counts(desk, "suite", "spare", 10, 12) == [-1, 0, 1]
    expect refusal(book(desk, "B", "suite", 11, 13)) == "409 sold_out"
  })
}

test "when one clerk cuts the stock as another sets a hold, both count" {
  with_hotel(desk => {
    statuses = simulate(only: [], () => tasks.map_index(2, i => match i {
      0 => set_nights(desk, "standard", 11, 11, rooms: 1).status()
      else => set_nights(desk, "standard", 10, 12, held: 1).status()
    }))

    expect statuses == [200, 200] and counts(desk, "standard", "spare", 10, 12) == [1, 0, 1]
  })
}

test "a range of nights has to be in order, within a year and for a known room type" {
  with_hotel(desk => {
    expect set_nights(desk, "suite", 11, 10).status() == 400
    expect set_nights(desk, "attic", 10, 10).status() == 404
    path = "/desk/room-types/suite/nights"
    expect desk.get("{path}?first_night=2035-06-01&last_night=2036-05-31").status() == 200
    expect desk.get("{path}?first_night=2035-06-01&last_night=2036-06-01").status() == 400
    expect desk.get("{path}?first_night=9999-12-31&last_night=9999-12-31").status() == 400
  })
}

// The suite's rooms and holds on 1, 2 and 3 June.
fn suite_stock(desk: TestClient) -> List<(Int, Int)> {
  (rooms, held) = (counts(desk, "suite", "rooms", 1, 3), counts(desk, "suite", "held", 1, 3))
  List.filled_by(3, i => (rooms[i], held[i]))
}

test "setting a hold keeps a cut in stock, and setting the rooms keeps a hold" {
  with_hotel(desk => {
    expect put_room_type(desk, "suite", 3, rooms: 3).status() == 200
    expect set_nights(desk, "suite", 2, 2, rooms: 1).status() == 200
    expect set_nights(desk, "suite", 1, 3, held: 1).status() == 200
    expect suite_stock(desk) == [(3, 1), (1, 1), (3, 1)]

    ann = guest_with(desk, "ann", "standard", 1, 4)
    round = open_round(desk, 1, 7).text_at("id")
    expect make_offer(ann, "ann", "suite", "50").status() == 201
    close_round(desk, round)
    expect result_for(ann, "suite") == "lost no_room"
    expect desk.get("/desk/rounds/{round}/offers").json_at("offers.0.blocked_nights")
      == `["2035-06-02"]`

    expect set_nights(desk, "suite", 3, 3, rooms: 2).status() == 200
    expect suite_stock(desk) == [(3, 1), (1, 1), (2, 1)]
    expect put_room_type(desk, "suite", 3, rooms: 5).status() == 200
    expect suite_stock(desk) == [(5, 1), (1, 1), (2, 1)]
    expect set_nights(desk, "suite", 2, 2).status() == 200
    expect suite_stock(desk) == [(5, 1), (5, 0), (2, 1)]
  })
}

test "a count that's null is taken as left out" {
  with_hotel(desk => {
    expect set_nights(desk, "suite", 1, 3, rooms: 3, held: 2).status() == 200
    for form in [
      `{"first_night":"2035-06-01","last_night":"2035-06-01","rooms":4,"held":null}`,
      `{"first_night":"2035-06-02","last_night":"2035-06-02","rooms":null,"held":1}`,
      `{"first_night":"2035-06-03","last_night":"2035-06-03","rooms":null,"held":null}`,
    ] {
      expect desk.put("/desk/room-types/suite/nights", form).status() == 200
    }

    expect suite_stock(desk) == [(4, 2), (3, 1), (1, 0)]
  })
}
