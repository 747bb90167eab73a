import server/scenarios
import ./helpers/requests {
  book, charges_on, charges_path, close_round, code_for, make_offer, open_round, redeem, the_list,
}
import ./helpers/scenes { WonChain, with_won_chain }

with scenarios

test "the desk lists what's owed by check-out, and a shorter stay moves up the list" {
  with_won_chain(hotel => {
    WonChain { desk, round, .. } = hotel
    expect the_list(desk) == "B2 due 80.00, A1 due 200.00, total 280.00"
    expect charges_on(desk.get(charges_path(5, 5))) == "A1 due 200.00, total 200.00"
    expect charges_on(desk.get(charges_path(1, 4))) == "B2 due 80.00, total 80.00"

    expect book(desk, "A1", "deluxe", 2, 4, "Ann").status() == 200
    expect the_list(desk) == "A1 due 100.00, B2 due 80.00, total 180.00"
    expect desk.get(charges_path(5, 5)).body == `{"charges":[],"total_owed":0.00}`
    expect desk.get(charges_path()).json_at("charges.0").replace(round, "R")
      == `{"booking":"A1","round":"R","to":"suite","nightly":50.00,"check_in":"2035-06-02",`
        + `"check_out":"2035-06-04","status":"due","owed":100.00,"guest_name":"Ann",`
        + `"offered_by_holder":true}`
  })
}

test "the last departure is 0 to 365 days after the first" {
  with_won_chain(hotel => {
    for (first, last, status) in [
      ("2035-06-02", "2035-06-01", 400),
      ("2035-06-01", "2036-05-31", 200),
      ("2035-06-01", "2036-06-01", 400),
      ("2035-06-01", "", 400),
      ("9999-12-31", "9999-12-31", 200),
    ] {
      reply = hotel.desk.get("/desk/charges?first_departure={first}&last_departure={last}")
      expect reply.status() == status
    }
  })
}

test "a cursor from another range shows no charge from outside this one" {
  with_won_chain(hotel => {
    desk = hotel.desk
    cursor = desk.get("{charges_path()}&limit=1").text_at("next")
    expect charges_on(desk.get("{charges_path(6, 7)}&cursor={cursor}")) == "total 0.00"
  })
}

test "a reference's charges come in the order that they were won, whichever round opened first" {
  with_won_chain(hotel => {
    WonChain { desk, ann, .. } = hotel
    opened_first = open_round(desk, 3, 3).text_at("id")
    opened_last = open_round(desk, 2, 2).text_at("id")
    for (check_in, round) in [(2, opened_last), (3, opened_first)] {
      expect desk.delete("/desk/bookings/A1").status() == 204
      expect book(desk, "A1", "standard", check_in, 5, "Ann").status() == 201
      expect redeem(ann, code_for(desk, "A1")).status() == 201
      expect make_offer(ann, "A1", "suite", "10").status() == 201
      close_round(desk, round)
    }

    page = desk.get(charges_path(5, 5))
    expect List.filled_by(3, i => page.text_at("charges.{i}.round"))
      == [hotel.round, opened_last, opened_first]
  })
}
