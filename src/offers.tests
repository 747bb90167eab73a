import server/scenarios { wait }
import ./scenes { book, close_round, guest_with, make_offer, open_round, refusal, with_hotel }

with scenarios

test "a guest makes, changes and withdraws an offer" {
  with_hotel(desk => {
    ann = guest_with(desk, "ann", "standard", 10, 13)
    _ = open_round(desk)
    expect make_offer(ann, "suite", "40").status() == 201
    expect make_offer(ann, "suite", "33.35").json_at("total") == "100.05"
    expect ann.get("/offers").int_at("offers.size") == 1
    expect ann.get("/offers").json_at("offers.0.nightly") == "33.35"
    for amount in ["0", "-5", "1.005", "10000000.01"] {
      expect make_offer(ann, "suite", amount).status() == 400
    }

    expect ann.delete("/bookings/ann/offers/suite").status() == 204
    expect ann.delete("/bookings/ann/offers/suite").status() == 404
    expect ann.get("/offers").int_at("offers.size") == 0
  })
}

test "an offer is for a better room type that has the required features" {
  with_hotel(desk => {
    ann = guest_with(desk, "ann", "standard", 10, 13, ["step-free"])
    bo = guest_with(desk, "bo", "deluxe", 10, 13)
    _ = open_round(desk)
    expect ann.get("/bookings/ann/upgrades").json_at("room_types") == `["deluxe"]`
    expect refusal(make_offer(ann, "suite", "40")) == "409 missing_feature"
    expect refusal(make_offer(bo, "deluxe", "40")) == "409 not_better"
    expect refusal(make_offer(bo, "standard", "40")) == "409 not_better"
    expect make_offer(bo, "attic", "40").status() == 404
    expect bo.put("/bookings/ann/offers/deluxe", `{"nightly":40}`).status() == 404
  })
}

test "offers change only while a round for the arrival date is open" {
  with_hotel(desk => {
    ann = guest_with(desk, "ann", "standard", 19, 22)
    (bo, cy) = (guest_with(desk, "bo", "standard", 9, 12), guest_with(desk, "cy", "deluxe", 20, 22))
    expect refusal(make_offer(ann, "suite", "40")) == "409 no_open_round"
    _ = open_round(desk)
    expect make_offer(ann, "suite", "40").status() == 201
    expect refusal(make_offer(bo, "suite", "40")) == "409 no_open_round"
    expect refusal(make_offer(cy, "suite", "40")) == "409 no_open_round"

    wait(3h)
    expect refusal(make_offer(ann, "deluxe", "50")) == "409 no_open_round"
    expect refusal(ann.delete("/bookings/ann/offers/suite")) == "409 no_open_round"
  })
}

test "an offer can be withdrawn after the desk moves the stay out of its round" {
  with_hotel(desk => {
    ann = guest_with(desk, "ann", "standard", 10, 13)
    _ = open_round(desk)
    expect make_offer(ann, "suite", "40").status() == 201
    expect book(desk, "ann", "standard", 25, 27).status() == 200
    expect ann.delete("/bookings/ann/offers/suite").status() == 204
  })
}

test "a repeated withdrawal isn't told that the round has closed because an earlier one has" {
  with_hotel(desk => {
    ann = guest_with(desk, "ann", "standard", 10, 13)
    expect book(desk, "other", "suite", 10, 13).status() == 201
    first = open_round(desk)
    expect make_offer(ann, "suite", "40").status() == 201
    close_round(desk, first)

    _ = open_round(desk)
    expect make_offer(ann, "suite", "50").status() == 201
    expect ann.delete("/bookings/ann/offers/suite").status() == 204
    expect ann.delete("/bookings/ann/offers/suite").status() == 404
  })
}
