// The desk takes nights off an upgraded booking.
import server/scenarios
import ./helpers/requests { book, counts, put_room_type, refusal, results_of }
import ./helpers/scenes { WonChain, restart_at, with_won_chain }

with scenarios

test "a shorter stay keeps its upgrade and frees the dropped nights, and can't grow again" {
  with_won_chain(hotel => {
    WonChain { desk, ann, round, .. } = hotel
    results = results_of(desk, round)
    upgrade = `{"to":"suite","nightly":50.00,"total":100.00,"offered_by_holder":true}`
    saved = book(desk, "A1", "deluxe", 2, 4, "Ann")
    expect saved.status() == 200 and saved.json_at("upgrade") == upgrade
    expect ann.get("/bookings/A1").json_at("upgrade") == upgrade
    expect counts(desk, "suite", "booked", 1, 4) == [0, 1, 1, 0]
    expect ann.get("/offers").text_at("offers.0.status") == "won"
    expect ann.get("/offers").json_at("offers.0.total") == "200.00"
    expect results_of(desk, round) == results

    for (check_in, check_out) in [(1, 4), (2, 5), (1, 5), (10, 13)] {
      expect refusal(book(desk, "A1", "deluxe", check_in, check_out, "Ann"))
        == "409 already_upgraded"
    }

    expect refusal(book(desk, "A1", "standard", 2, 3, "Ann")) == "409 already_upgraded"
    expect book(desk, "C3", "suite", 4, 5, "Cy").status() == 201
  })
}

test "a stay can be shortened after it has begun, and after its suite has flooded" {
  with_won_chain(_ => {
    desk = restart_at("2035-06-02T12:00:00Z")
    expect put_room_type(desk, "suite", 3, rooms: 0).status() == 200
    saved = book(desk, "A1", "deluxe", 1, 3, "Ann")
    expect saved.status() == 200 and saved.json_at("upgrade.total") == "100.00"
  })
}
