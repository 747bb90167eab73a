import json
import tasks
import server/scenarios { TestClient }
import ./scenes {
  book, close_round, code_for, make_offer, put_room_type, redeem, refusal, result_for, set_nights,
  sign_up, spare_rooms, with_hotel, with_june_hotel,
}

with scenarios

test "each night shows its rooms, less those that are held or booked" {
  with_hotel(desk => {
    expect book(desk, "A", "standard", 10, 12).status() == 201
    expect set_nights(desk, "standard", 11, 12, held: 1).status() == 200
    expect spare_rooms(desk, "standard", 9, 13) == [2, 1, 0, 1, 2]

    // A held room can be sold, and stays held until the desk says otherwise.
    expect book(desk, "B", "standard", 11, 12).status() == 201
    expect set_nights(desk, "standard", 11, 11, held: 1).json_at("nights.0")
      == `{"night":"2035-06-11","rooms":2,"held":1,"booked":2,"spare":-1}`

    expect set_nights(desk, "standard", 11, 12).status() == 200
    expect spare_rooms(desk, "standard", 9, 13) == [2, 1, 0, 2, 2]
  })
}

test "a room that's out of service can't be booked, even if it already is" {
  with_hotel(desk => {
    expect book(desk, "A", "suite", 10, 11).status() == 201
    expect set_nights(desk, "suite", 10, 11, rooms: 0).status() == 200
    expect spare_rooms(desk, "suite", 10, 12) == [-1, 0, 1]
    expect refusal(book(desk, "B", "suite", 11, 13)) == "409 sold_out"
  })
}

test "when one clerk cuts the stock as another sets a hold, both count" {
  with_hotel(desk => {
    statuses = simulate(only: [], () => tasks.map_index(2, i => match i {
      0 => set_nights(desk, "standard", 11, 11, rooms: 1).status()
      else => set_nights(desk, "standard", 10, 12, held: 1).status()
    }))

    expect statuses == [200, 200] and spare_rooms(desk, "standard", 10, 12) == [1, 0, 1]
  })
}

test "a range of nights has to be in order, within a year and for a known room type" {
  with_hotel(desk => {
    expect set_nights(desk, "suite", 11, 10).status() == 400
    expect set_nights(desk, "attic", 10, 10).status() == 404
    path = "/desk/room-types/suite/nights"
    expect desk.get("{path}?first_night=2035-06-01&last_night=2036-05-31").status() == 200
    expect desk.get("{path}?first_night=2035-06-01&last_night=2036-06-01").status() == 400
    expect desk.get("{path}?first_night=9999-12-31&last_night=9999-12-31").status() == 400
  })
}

// `first` and `last` are days of June 2035.
fn set_june_suites(desk: TestClient, first: Int, last: Int, take counts: json.Writer) {
  form = counts.put("first_night", "2035-06-0{first}").put("last_night", "2035-06-0{last}")
  expect desk.put("/desk/room-types/suite/nights", form.finish()).status() == 200
}

// The suite's rooms and holds on 1, 2 and 3 June.
fn june_suites(desk: TestClient) -> List<(Int, Int)> {
  reply = desk.get("/desk/room-types/suite/nights?first_night=2035-06-01&last_night=2035-06-03")
  List.filled_by(3, i => (reply.int_at("nights.{i}.rooms"), reply.int_at("nights.{i}.held")))
}

test "setting a hold keeps a cut in stock, and setting the rooms keeps a hold" {
  with_june_hotel((desk, round) => {
    set_june_suites(desk, 2, 2, json.object().put("rooms", 1))
    set_june_suites(desk, 1, 3, json.object().put("held", 1))
    expect june_suites(desk) == [(3, 1), (1, 1), (3, 1)]

    ann = sign_up("ann")
    expect redeem(ann, code_for(desk, "A1")).status() == 201
    expect make_offer(ann, "A1", "suite", "50").status() == 201
    close_round(desk, round)
    expect result_for(ann, "suite") == "lost no_room"
    expect desk.get("/desk/rounds/{round}/offers").json_at("offers.0.blocked_nights")
      == `["2035-06-02"]`

    set_june_suites(desk, 3, 3, json.object().put("rooms", 2))
    expect june_suites(desk) == [(3, 1), (1, 1), (2, 1)]
    expect put_room_type(desk, "suite", 2, rooms: 5).status() == 200
    expect june_suites(desk) == [(5, 1), (1, 1), (2, 1)]
    set_june_suites(desk, 2, 2, json.object())
    expect june_suites(desk) == [(5, 1), (5, 0), (2, 1)]
  })
}
