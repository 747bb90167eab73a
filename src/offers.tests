import random
import server/scenarios { TestClient, move_clock, wait }
import ./helpers/requests {
  await_results, book, close_round, code_for, make_offer, open_round, redeem, refusal, result_for,
  sign_up, withdraw_offer,
}
import ./helpers/scenes { guest_with, with_ann_and_bo, with_hotel }

with scenarios

test "a guest makes, changes and withdraws an offer" {
  with_hotel(desk => {
    ann = guest_with(desk, "ann", "standard", 10, 13)
    expect open_round(desk, 10, 19).status() == 201
    expect make_offer(ann, "ann", "suite", "40").status() == 201
    expect make_offer(ann, "ann", "suite", "33.35").json_at("total") == "100.05"
    expect ann.get("/offers").int_at("offers.size") == 1
    expect ann.get("/offers").json_at("offers.0.nightly") == "33.35"
    for amount in ["0", "-5", "1.005", "10000000.01"] {
      expect make_offer(ann, "ann", "suite", amount).status() == 400
    }

    expect withdraw_offer(ann, "ann", "suite").status() == 204
    expect withdraw_offer(ann, "ann", "suite").status() == 404
    expect ann.get("/offers").int_at("offers.size") == 0
  })
}

test "an offer is for a better room type that has the required features" {
  with_hotel(desk => {
    ann = guest_with(desk, "ann", "standard", 10, 13, ["step-free"])
    bo = guest_with(desk, "bo", "deluxe", 10, 13)
    expect open_round(desk, 10, 19).status() == 201
    expect ann.get("/bookings/ann/upgrades").json_at("room_types") == `["deluxe"]`
    expect refusal(make_offer(ann, "ann", "suite", "40")) == "409 missing_feature"
    expect refusal(make_offer(bo, "bo", "deluxe", "40")) == "409 not_better"
    expect refusal(make_offer(bo, "bo", "standard", "40")) == "409 not_better"
    expect make_offer(bo, "bo", "attic", "40").status() == 404
    expect make_offer(bo, "ann", "deluxe", "40").status() == 404
  })
}

test "offers change only while a round for the arrival date is open" {
  with_hotel(desk => {
    ann = guest_with(desk, "ann", "standard", 19, 22)
    (bo, cy) = (guest_with(desk, "bo", "standard", 9, 12), guest_with(desk, "cy", "deluxe", 20, 22))
    expect refusal(make_offer(ann, "ann", "suite", "40")) == "409 no_open_round"
    expect open_round(desk, 10, 19).status() == 201
    expect make_offer(ann, "ann", "suite", "40").status() == 201
    expect refusal(make_offer(bo, "bo", "suite", "40")) == "409 no_open_round"
    expect refusal(make_offer(cy, "cy", "suite", "40")) == "409 no_open_round"

    wait(3h)
    expect refusal(make_offer(ann, "ann", "deluxe", "50")) == "409 no_open_round"
    expect refusal(withdraw_offer(ann, "ann", "suite")) == "409 no_open_round"
  })
}

test "an offer can be withdrawn after the desk moves the stay out of its round" {
  with_hotel(desk => {
    ann = guest_with(desk, "ann", "standard", 10, 13)
    expect open_round(desk, 10, 19).status() == 201
    expect make_offer(ann, "ann", "suite", "40").status() == 201
    expect book(desk, "ann", "standard", 25, 27).status() == 200
    expect withdraw_offer(ann, "ann", "suite").status() == 204
  })
}

test "a repeated withdrawal isn't told that the round has closed because an earlier one has" {
  with_hotel(desk => {
    ann = guest_with(desk, "ann", "standard", 10, 13)
    expect book(desk, "other", "suite", 10, 13).status() == 201
    first = open_round(desk, 10, 19).text_at("id")
    expect make_offer(ann, "ann", "suite", "40").status() == 201
    close_round(desk, first)

    expect open_round(desk, 10, 19).status() == 201
    expect make_offer(ann, "ann", "suite", "50").status() == 201
    expect withdraw_offer(ann, "ann", "suite").status() == 204
    expect withdraw_offer(ann, "ann", "suite").status() == 404
  })
}

// What Ann can see of her offers for one booking and room type.
fn shown_offers(ann: TestClient, reference: Str, to: Str) -> List<Text> {
  page = ann.get("/offers")
  List
    .filled_by(page.int_at("offers.size"), i => page.json_at("offers.{i}"))
    .filter(it => it.contains("\"booking\":\"{reference}\"") and it.contains("\"to\":\"{to}\""))
}

fn any_has_status(shown: [Text], status: Str) -> Bool {
  shown.any(it => it.contains("\"status\":\"{status}\""))
}

// It's too late just when an offer still binds her.
fn right_refusal(shown: [Text]) -> Str {
  is_bound = any_has_status(shown, "pending") or any_has_status(shown, "due")
  if is_bound { "409 no_open_round" } else { "404 not_found" }
}

fn check_withdrawal(ann: TestClient, reference: Str, to: Str, takes_offers: Bool) {
  before = shown_offers(ann, reference, to)
  reply = withdraw_offer(ann, reference, to)
  after = shown_offers(ann, reference, to)
  if takes_offers and any_has_status(before, "pending") {
    expect reply.status() == 204 and after == before.filter(it => not it.contains("pending"))
  } else {
    // The two views differ only if a round is settled between them.
    expect refusal(reply) == right_refusal(before) or refusal(reply) == right_refusal(after)
    expect after.size == before.size
  }
}

fn check_withdrawals(ann: TestClient, takes_offers: Bool) {
  for reference in ["A", "B"] {
    for to in ["deluxe", "suite"] { check_withdrawal(ann, reference, to, takes_offers) }
  }
}

test "over several rounds, a withdrawal's reply agrees with what the guest can see" (seed: u64) {
  set_time_limit(5m)
  with_hotel(desk => {
    (ann, eve) = (sign_up("ann"), sign_up("eve"))
    for reference in ["A", "B"] {
      expect book(desk, reference, "standard", 10, 13).status() == 201
      expect redeem(ann, code_for(desk, reference)).status() == 201
    }

    expect book(desk, "other", "suite", 10, 20).status() == 201
    var rng = random.new(seed), closes_at = Clock.now()
    for _ in 0..5 {
      closes_at += 1h
      round = open_round(desk, 10, 19, "{closes_at}").text_at("id")
      for _ in 0..8 {
        (reference, to) = (["A", "B"][rng.below(2)], ["deluxe", "suite"][rng.below(2)])
        match rng.below(14) {
          0..=4 => _ = make_offer(ann, reference, to, "40")
          5 | 6 => if book(desk, reference, "standard", [10, 19, 20][rng.below(3)], 22).status()
              == 201 {
            expect redeem(ann, code_for(desk, reference)).status() == 201
          }
          7 => _ = desk.delete("/desk/bookings/other")
          8 => _ = desk.delete("/desk/bookings/{reference}")
          9 => _ = desk.delete("/desk/bookings/{reference}/upgrade")
          10 => if desk.get("/desk/bookings/{reference}").status() == 200 {
            expect redeem([ann, eve][rng.below(2)], code_for(desk, reference)).status() == 201
          }
          else => check_withdrawal(ann, reference, to, takes_offers: true)
        }
      }

      // The step that closes the round takes a moment to notice the clock.
      move_clock(1h + 1s)
      check_withdrawals(ann, takes_offers: false)
      await_results(desk, round)
      check_withdrawals(ann, takes_offers: false)
    }
  })
}

test "an offer for a stay that has since changed is still pending, and sending it again renews it" {
  with_ann_and_bo((desk, ann, bo) => {
    round = open_round(desk, 1, 7).text_at("id")
    expect make_offer(ann, "A1", "suite", "50").status() == 201
    expect make_offer(bo, "B2", "deluxe", "40").status() == 201
    expect book(desk, "A1", "deluxe", 1, 6, "Ann").status() == 200
    expect result_for(ann, "suite") == "pending"
    renewed = make_offer(ann, "A1", "suite", "50")
    expect renewed.status() == 200 and renewed.json_at("total") == "250.00"
    close_round(desk, round)
    expect desk.get("/desk/rounds/{round}").json_at("summary.total") == "330.00"
  })
}
