import server/scenarios { wait }
import ./helpers/requests {
  book, close_round, make_offer, open_round, refusal, result_for, withdraw_offer,
}
import ./helpers/scenes { guest_with, with_ann_and_bo, with_hotel }

with scenarios

test "a guest makes, changes and withdraws an offer" {
  with_hotel(desk => {
    ann = guest_with(desk, "ann", "standard", 10, 13)
    expect open_round(desk, 10, 19).status() == 201
    expect make_offer(ann, "ann", "suite", "40").status() == 201
    expect make_offer(ann, "ann", "suite", "33.35").json_at("total") == "100.05"
    expect ann.get("/offers").int_at("offers.size") == 1
    expect ann.get("/offers").json_at("offers.0.nightly") == "33.35"
    for amount in ["0", "-5", "1.005", "10000000.01"] {
      expect make_offer(ann, "ann", "suite", amount).status() == 400
    }

    expect withdraw_offer(ann, "ann", "suite").status() == 204
    expect withdraw_offer(ann, "ann", "suite").status() == 404
    expect ann.get("/offers").int_at("offers.size") == 0
  })
}

test "an offer is for a better room type that has the required features" {
  with_hotel(desk => {
    ann = guest_with(desk, "ann", "standard", 10, 13, ["step-free"])
    bo = guest_with(desk, "bo", "deluxe", 10, 13)
    expect open_round(desk, 10, 19).status() == 201
    expect ann.get("/bookings/ann/upgrades").json_at("room_types") == `["deluxe"]`
    expect refusal(make_offer(ann, "ann", "suite", "40")) == "409 missing_feature"
    expect refusal(make_offer(bo, "bo", "deluxe", "40")) == "409 not_better"
    expect refusal(make_offer(bo, "bo", "standard", "40")) == "409 not_better"
    expect make_offer(bo, "bo", "attic", "40").status() == 404
    expect make_offer(bo, "ann", "deluxe", "40").status() == 404
  })
}

test "offers change only while a round for the arrival date is open" {
  with_hotel(desk => {
    ann = guest_with(desk, "ann", "standard", 19, 22)
    (bo, cy) = (guest_with(desk, "bo", "standard", 9, 12), guest_with(desk, "cy", "deluxe", 20, 22))
    expect refusal(make_offer(ann, "ann", "suite", "40")) == "409 no_open_round"
    expect open_round(desk, 10, 19).status() == 201
    expect make_offer(ann, "ann", "suite", "40").status() == 201
    expect refusal(make_offer(bo, "bo", "suite", "40")) == "409 no_open_round"
    expect refusal(make_offer(cy, "cy", "suite", "40")) == "409 no_open_round"

    wait(3h)
    expect refusal(make_offer(ann, "ann", "deluxe", "50")) == "409 no_open_round"
    expect refusal(withdraw_offer(ann, "ann", "suite")) == "409 no_open_round"
  })
}

test "an offer for a stay that has since changed is still pending, and sending it again renews it" {
  with_ann_and_bo((desk, ann, bo) => {
    round = open_round(desk, 1, 7).text_at("id")
    expect make_offer(ann, "A1", "suite", "50").status() == 201
    expect make_offer(bo, "B2", "deluxe", "40").status() == 201
    expect book(desk, "A1", "deluxe", 1, 6, "Ann").status() == 200
    expect result_for(ann, "suite") == "pending"
    renewed = make_offer(ann, "A1", "suite", "50")
    expect renewed.status() == 200 and renewed.json_at("total") == "250.00"
    close_round(desk, round)
    expect desk.get("/desk/rounds/{round}").json_at("summary.total") == "330.00"
  })
}
