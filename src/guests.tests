import tasks
import server/scenarios { kill, start }
import ./helpers/calendar { wait_until }
import ./helpers/requests {
  book, close_round, code_for, make_offer, open_round, put_room_type, redeem, sign_up,
}
import ./helpers/scenes { guest_with, with_hotel, with_won_chain }

with scenarios

test "a code gives one guest the booking, which they keep when the desk edits it" {
  with_hotel(desk => {
    (ann, bo) = (sign_up("ann"), sign_up("bo"))
    expect book(desk, "A", "suite", 10, 12).status() == 201
    code = code_for(desk, "A")
    expect ann.get("/bookings/A").status() == 404
    expect redeem(ann, "0".repeat(32)).status() == 404
    expect redeem(ann, code).text_at("reference") == "A"
    expect redeem(bo, code).status() == 404

    expect book(desk, "A", "suite", 10, 13).status() == 200
    expect ann.get("/bookings").text_at("bookings.0.check_out") == "2035-06-13"
    expect bo.get("/bookings").int_at("bookings.size") == 0
    expect bo.get("/bookings/A").status() == 404
  })
}

test "a new code ends the earlier code, and the earlier guest's access" {
  with_hotel(desk => {
    ann = guest_with(desk, "ann", "suite", 10, 12)
    (unused, latest) = (code_for(desk, "ann"), code_for(desk, "ann"))
    expect ann.get("/bookings/ann").status() == 404
    expect redeem(ann, unused).status() == 404
    expect redeem(ann, latest).status() == 201
  })
}

test "when two guests redeem a code at once, one succeeds" {
  with_hotel(desk => {
    guests = [sign_up("ann"), sign_up("bo")]
    expect book(desk, "A", "suite", 10, 12).status() == 201
    code = code_for(desk, "A")
    statuses = simulate(only: [], () => tasks.map_index(2, i => redeem(guests[i], code).status()))
    expect statuses.sorted() == [201, 404]
  })
}

test "a past booking can be given to its guest after its room type loses a feature" {
  with_hotel(desk => {
    expect book(desk, "A1", "standard", 2, 3, requires: ["step-free"]).status() == 201
    wait_until("2035-06-04T09:00:00Z")
    expect put_room_type(desk, "standard", 1, rooms: 2).status() == 200
    issued = desk.post("/desk/bookings/A1/code", "")
    expect issued.status() == 201
    expect redeem(sign_up("ann"), issued.text_at("code")).status() == 201
  })
}

test "an upgrade's room stays with the booking, and its price with the account that offered it" {
  with_hotel(desk => {
    (ann, eve) = (sign_up("ann"), sign_up("eve"))
    expect book(desk, "A1", "standard", 1, 4, "Ann").status() == 201
    round = open_round(desk, 1, 7).text_at("id")
    own_price = `{"to":"suite","nightly":9000.00,"total":27000.00,"offered_by_holder":true}`
    others_price = `{"to":"suite","nightly":9000.00,"total":27000.00,"offered_by_holder":false}`
    no_price = `{"to":"suite","offered_by_holder":false}`
    expect redeem(eve, code_for(desk, "A1")).status() == 201
    expect make_offer(eve, "A1", "suite", "9000").status() == 201
    close_round(desk, round)
    as_won = eve.get("/bookings/A1")
    code = code_for(desk, "A1")
    while_code_waits = desk.get("/desk/bookings/A1")

    expect redeem(ann, code).json_at("upgrade") == no_price
    expect ann.get("/bookings").json_at("bookings.0.upgrade") == no_price
    expect ann.get("/bookings/A1").json_at("upgrade") == no_price
    expect as_won.json_at("upgrade") == own_price
    expect while_code_waits.json_at("upgrade") == others_price
    expect desk.get("/desk/bookings/A1").json_at("upgrade") == others_price
    expect eve.get("/offers").text_at("offers.0.status") == "won"
    expect eve.get("/offers").json_at("offers.0.total") == "27000.00"
    expect desk.get("/desk/rounds/{round}").json_at("summary.total") == "27000.00"

    kill()
    start([])
    expect ann.get("/bookings/A1").json_at("upgrade") == no_price
    expect redeem(eve, code_for(desk, "A1")).json_at("upgrade") == own_price
    expect eve.get("/bookings/A1").json_at("upgrade") == own_price
    expect desk.get("/desk/bookings/A1").json_at("upgrade") == own_price
  })
}

test "a guest's own offer for the same room type doesn't show her the price of a stranger's" {
  with_hotel(desk => {
    (ann, eve) = (guest_with(desk, "ann", "standard", 10, 12), sign_up("eve"))
    first = open_round(desk, 10, 19).text_at("id")
    expect make_offer(ann, "ann", "suite", "50").status() == 201
    close_round(desk, first)
    expect desk.delete("/desk/bookings/ann").status() == 204
    expect book(desk, "ann", "standard", 10, 12).status() == 201

    // Ann's offer won before the booking was entered again, and loses to Eve's afterward.
    second = open_round(desk, 10, 19).text_at("id")
    for (guest, nightly) in [(ann, "50"), (eve, "9000")] {
      expect redeem(guest, code_for(desk, "ann")).status() == 201
      expect make_offer(guest, "ann", "suite", nightly).status() == 201
    }

    close_round(desk, second)
    expect redeem(ann, code_for(desk, "ann")).json_at("upgrade")
      == `{"to":"suite","offered_by_holder":false}`
  })
}

test "staff who hold a booking see its upgrade's price only under /desk" {
  with_won_chain(hotel => {
    desk = hotel.desk
    expect redeem(desk, code_for(desk, "A1")).status() == 201
    expect desk.get("/bookings/A1").json_at("upgrade") == `{"to":"suite","offered_by_holder":false}`
    expect desk.get("/desk/bookings/A1").json_at("upgrade")
      == `{"to":"suite","nightly":50.00,"total":200.00,"offered_by_holder":false}`
  })
}
