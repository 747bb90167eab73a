import server/scenarios
import ./helpers/requests {
  book, charges_path, close_round, code_for, end_upgrade, make_offer, offers_of, open_round, redeem,
  results_of, sign_up, the_list,
}
import ./helpers/scenes { WonChain, guest_with, with_hotel, with_won_chain }

with scenarios

test "a winner's charge is for the nights that are left, and the round's reports don't show it" {
  with_won_chain(hotel => {
    WonChain { desk, ann, round, .. } = hotel
    expect ann.get("/offers").json_at("offers.0.charge") == `{"status":"due","owed":200.00}`
    expect book(desk, "A1", "deluxe", 2, 4, "Ann").status() == 200
    expect offers_of(ann) == ["won 200.00: due 100.00"]
    expect ann.get("/offers").text_at("offers.0.check_out") == "2035-06-05"
    expect results_of(desk, round).all(report => not report.contains("charge"))
  })
}

test "an offer that's pending or has lost has no charge" {
  with_hotel(desk => {
    (ann, bo) = (guest_with(desk, "ann", "standard", 10, 12), sign_up("bo"))
    round = open_round(desk, 10, 19).text_at("id")
    expect make_offer(ann, "ann", "suite", "50").status() == 201
    expect not ann.get("/offers").contains("charge")

    // Bo wins the same room type for the same booking, in the same round.
    expect redeem(bo, code_for(desk, "ann")).status() == 201
    expect make_offer(bo, "ann", "suite", "70").status() == 201
    close_round(desk, round)
    expect offers_of(bo) == ["won 140.00: due 140.00"]
    expect not ann.get("/offers").contains("charge")
  })
}

test "a canceled booking's charge stays canceled when its reference is used again" {
  with_won_chain(hotel => {
    WonChain { desk, ann, .. } = hotel
    expect desk.delete("/desk/bookings/A1").status() == 204
    expect book(desk, "A1", "standard", 1, 5, "Ann").status() == 201
    expect not redeem(ann, code_for(desk, "A1")).contains("upgrade")
    expect offers_of(ann) == ["won 200.00: canceled 0.00"]
    expect the_list(desk) == "B2 due 80.00, A1 canceled 0.00, total 80.00"
    row = desk.get(charges_path()).json_at("charges.1")
    expect not row.contains("guest_name") and not row.contains("offered_by_holder")
  })
}

test "a charge stays with the account that offered it when the booking changes hands" {
  with_won_chain(hotel => {
    (desk, cy) = (hotel.desk, sign_up("cy"))
    expect redeem(cy, code_for(desk, "A1")).status() == 201
    expect book(desk, "A1", "deluxe", 1, 3, "Ann").status() == 200
    expect cy.get("/bookings/A1").json_at("upgrade") == `{"to":"suite","offered_by_holder":false}`
    expect offers_of(cy) == []
    expect offers_of(hotel.ann) == ["won 200.00: due 100.00"]
    expect the_list(desk) == "A1 due 100.00, B2 due 80.00, total 180.00"
    expect desk.get(charges_path()).json_at("charges.0.offered_by_holder") == "false"
    expect cy.get(charges_path()).status() == 403 and end_upgrade(cy, "A1").status() == 403
  })
}
