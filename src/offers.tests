import random
import server/scenarios { TestClient, wait }
import ./scenes { book, close_round, guest_with, make_offer, open_round, refusal, with_hotel }

with scenarios

test "a guest makes, changes and withdraws an offer" {
  with_hotel(desk => {
    ann = guest_with(desk, "ann", "standard", 10, 13)
    _ = open_round(desk)
    expect make_offer(ann, "suite", "40").status() == 201
    expect make_offer(ann, "suite", "33.35").json_at("total") == "100.05"
    expect ann.get("/offers").int_at("offers.size") == 1
    expect ann.get("/offers").json_at("offers.0.nightly") == "33.35"
    for amount in ["0", "-5", "1.005", "10000000.01"] {
      expect make_offer(ann, "suite", amount).status() == 400
    }

    expect ann.delete("/bookings/ann/offers/suite").status() == 204
    expect ann.delete("/bookings/ann/offers/suite").status() == 404
    expect ann.get("/offers").int_at("offers.size") == 0
  })
}

test "an offer is for a better room type that has the required features" {
  with_hotel(desk => {
    ann = guest_with(desk, "ann", "standard", 10, 13, ["step-free"])
    bo = guest_with(desk, "bo", "deluxe", 10, 13)
    _ = open_round(desk)
    expect ann.get("/bookings/ann/upgrades").json_at("room_types") == `["deluxe"]`
    expect refusal(make_offer(ann, "suite", "40")) == "409 missing_feature"
    expect refusal(make_offer(bo, "deluxe", "40")) == "409 not_better"
    expect refusal(make_offer(bo, "standard", "40")) == "409 not_better"
    expect make_offer(bo, "attic", "40").status() == 404
    expect bo.put("/bookings/ann/offers/deluxe", `{"nightly":40}`).status() == 404
  })
}

test "offers change only while a round for the arrival date is open" {
  with_hotel(desk => {
    ann = guest_with(desk, "ann", "standard", 19, 22)
    (bo, cy) = (guest_with(desk, "bo", "standard", 9, 12), guest_with(desk, "cy", "deluxe", 20, 22))
    expect refusal(make_offer(ann, "suite", "40")) == "409 no_open_round"
    _ = open_round(desk)
    expect make_offer(ann, "suite", "40").status() == 201
    expect refusal(make_offer(bo, "suite", "40")) == "409 no_open_round"
    expect refusal(make_offer(cy, "suite", "40")) == "409 no_open_round"

    wait(3h)
    expect refusal(make_offer(ann, "deluxe", "50")) == "409 no_open_round"
    expect refusal(ann.delete("/bookings/ann/offers/suite")) == "409 no_open_round"
  })
}

test "an offer can be withdrawn after the desk moves the stay out of its round" {
  with_hotel(desk => {
    ann = guest_with(desk, "ann", "standard", 10, 13)
    _ = open_round(desk)
    expect make_offer(ann, "suite", "40").status() == 201
    expect book(desk, "ann", "standard", 25, 27).status() == 200
    expect ann.delete("/bookings/ann/offers/suite").status() == 204
  })
}

test "a repeated withdrawal isn't told that the round has closed because an earlier one has" {
  with_hotel(desk => {
    ann = guest_with(desk, "ann", "standard", 10, 13)
    expect book(desk, "other", "suite", 10, 13).status() == 201
    first = open_round(desk)
    expect make_offer(ann, "suite", "40").status() == 201
    close_round(desk, first)

    _ = open_round(desk)
    expect make_offer(ann, "suite", "50").status() == 201
    expect ann.delete("/bookings/ann/offers/suite").status() == 204
    expect ann.delete("/bookings/ann/offers/suite").status() == 404
  })
}

// Withdraws Ann's offer for the suite, and checks the reply against what she could see beforehand.
// Each of her rounds is open or settled.
fn check_withdrawal(ann: TestClient) {
  offers = ann.get("/offers")
  statuses = List.filled_by(offers.int_at("offers.size"), i => offers.text_at("offers.{i}.status"))
  is_open = ann.get("/bookings/ann/upgrades").status() == 200
  status = ann.delete("/bookings/ann/offers/suite").status()
  if statuses.has("pending") {
    expect status == 204 and not ann.get("/offers").contains("pending")
  } else if statuses.has("won") {
    expect status == 409
  } else {
    expect status == if is_open or statuses.is_empty() { 404 } else { 409 }
  }
}

test "over several rounds, a withdrawal's reply agrees with what the guest can see" (seed: u64) {
  set_time_limit(120s)
  with_hotel(desk => {
    ann = guest_with(desk, "ann", "standard", 10, 13)
    expect book(desk, "other", "suite", 10, 20).status() == 201
    var rng = random.new(seed), round = open_round(desk)
    for _ in 0..20 {
      match rng.below(12) {
        0..=2 => _ = make_offer(ann, "suite", "40")
        3 | 4 => {
          close_round(desk, round)
          round = open_round(desk)
        }
        5 => _ = book(desk, "ann", "standard", [10, 19, 20][rng.below(3)], 22)
        6 => _ = desk.delete("/desk/bookings/other")
        else => check_withdrawal(ann)
      }
    }
  })
}
