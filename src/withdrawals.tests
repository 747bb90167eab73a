// A guest withdraws an offer, before or after its round has closed.
import random
import server/scenarios { TestClient, move_clock }
import ./helpers/requests {
  await_results, book, close_round, code_for, end_upgrade, make_offer, offers_of, open_round,
  redeem, refusal, result_for, sign_up, withdraw_offer,
}
import ./helpers/scenes {
  WonChain, both_win, guest_with, with_ann_and_bo, with_hotel, with_won_chain,
}

with scenarios

test "an offer can be withdrawn after the desk moves the stay out of its round" {
  with_hotel(desk => {
    ann = guest_with(desk, "ann", "standard", 10, 13)
    expect open_round(desk, 10, 19).status() == 201
    expect make_offer(ann, "ann", "suite", "40").status() == 201
    expect book(desk, "ann", "standard", 25, 27).status() == 200
    expect withdraw_offer(ann, "ann", "suite").status() == 204
  })
}

test "a repeated withdrawal isn't told that the round has closed because an earlier one has" {
  with_hotel(desk => {
    ann = guest_with(desk, "ann", "standard", 10, 13)
    expect book(desk, "other", "suite", 10, 13).status() == 201
    first = open_round(desk, 10, 19).text_at("id")
    expect make_offer(ann, "ann", "suite", "40").status() == 201
    close_round(desk, first)

    expect open_round(desk, 10, 19).status() == 201
    expect make_offer(ann, "ann", "suite", "50").status() == 201
    expect withdraw_offer(ann, "ann", "suite").status() == 204
    expect withdraw_offer(ann, "ann", "suite").status() == 404
  })
}

test "once an upgrade has been ended, a withdrawal gets 404 unless there's a new offer" {
  with_won_chain(hotel => {
    WonChain { desk, bo, .. } = hotel
    expect end_upgrade(desk, "B2").status() == 200
    expect withdraw_offer(bo, "B2", "deluxe").status() == 404
    expect open_round(desk, 1, 7).status() == 201
    expect make_offer(bo, "B2", "deluxe", "30").status() == 201
    expect withdraw_offer(bo, "B2", "deluxe").status() == 204
    expect withdraw_offer(bo, "B2", "deluxe").status() == 404
    expect offers_of(bo) == ["won 80.00: ended 0.00"]
  })
}

test "an offer whose upgrade stands can't be withdrawn, even if another round is open" {
  with_won_chain(hotel => {
    expect open_round(hotel.desk, 1, 7).status() == 201
    expect refusal(withdraw_offer(hotel.bo, "B2", "deluxe")) == "409 no_open_round"
  })
}

test "once a booking is canceled, a withdrawal gets 404 whichever rounds are open" {
  with_won_chain(hotel => {
    WonChain { desk, bo, .. } = hotel
    expect book(desk, "B2", "standard", 10, 12, "Bo").status() == 200
    if each(true, false) { expect end_upgrade(desk, "B2").status() == 200 }
    expect desk.delete("/desk/bookings/B2").status() == 204
    expect open_round(desk, 1, 7).status() == 201
    expect withdraw_offer(bo, "B2", "deluxe").status() == 404
    expect open_round(desk, 10, 10).status() == 201
    expect withdraw_offer(bo, "B2", "deluxe").status() == 404
  })
}

test "if a canceled booking is made again for its guest, only his new offer can be withdrawn" {
  with_won_chain(hotel => {
    WonChain { desk, bo, .. } = hotel
    expect desk.delete("/desk/bookings/B2").status() == 204
    expect book(desk, "B2", "standard", 10, 12, "Bo").status() == 201
    expect redeem(bo, code_for(desk, "B2")).status() == 201
    expect open_round(desk, 1, 7).status() == 201
    expect withdraw_offer(bo, "B2", "deluxe").status() == 404
    expect open_round(desk, 10, 10).status() == 201
    expect make_offer(bo, "B2", "deluxe", "30").status() == 201
    expect withdraw_offer(bo, "B2", "deluxe").status() == 204
    expect withdraw_offer(bo, "B2", "deluxe").status() == 404
    expect offers_of(bo) == ["won 80.00: canceled 0.00"]
  })
}

test "an offer that lost leaves nothing to withdraw, and nor does a win that's canceled" {
  with_ann_and_bo((desk, ann, bo) => {
    first = open_round(desk, 1, 7).text_at("id")
    expect make_offer(bo, "B2", "deluxe", "40").status() == 201
    close_round(desk, first)
    expect result_for(bo, "deluxe") == "lost no_room"
    expect withdraw_offer(bo, "B2", "deluxe").status() == 404

    _ = both_win(desk, ann, bo)
    expect refusal(withdraw_offer(bo, "B2", "deluxe")) == "409 no_open_round"
    expect desk.delete("/desk/bookings/B2").status() == 204
    expect withdraw_offer(bo, "B2", "deluxe").status() == 404
    expect open_round(desk, 1, 7).status() == 201
    expect withdraw_offer(bo, "B2", "deluxe").status() == 404
    expect refusal(withdraw_offer(ann, "A1", "suite")) == "409 no_open_round"
  })
}

test "a withdrawal is too late from closing until the offer's charge stops being due" {
  with_won_chain(hotel => {
    WonChain { desk, bo, .. } = hotel
    expect end_upgrade(desk, "B2").status() == 200
    expect book(desk, "B2", "standard", 10, 12, "Bo").status() == 200
    round = open_round(desk, 10, 10).text_at("id")
    expect make_offer(bo, "B2", "deluxe", "30").status() == 201

    // The step that closes the round takes a moment to notice this.
    move_clock(3h)
    expect refusal(withdraw_offer(bo, "B2", "deluxe")) == "409 no_open_round"
    expect result_for(bo, "deluxe") == "pending"
    await_results(desk, round)
    expect result_for(bo, "deluxe") == "won"
    expect refusal(withdraw_offer(bo, "B2", "deluxe")) == "409 no_open_round"

    expect desk.delete("/desk/bookings/B2").status() == 204
    expect open_round(desk, 10, 10, closes_at: "2035-06-01T12:00:00Z").status() == 201
    expect withdraw_offer(bo, "B2", "deluxe").status() == 404
    expect offers_of(bo) == ["won 60.00: canceled 0.00", "won 80.00: ended 0.00"]
  })
}

// What Ann can see of her offers for one booking and room type.
fn shown_offers(ann: TestClient, reference: Str, to: Str) -> List<Text> {
  page = ann.get("/offers")
  List
    .filled_by(page.int_at("offers.size"), i => page.json_at("offers.{i}"))
    .filter(it => it.contains("\"booking\":\"{reference}\"") and it.contains("\"to\":\"{to}\""))
}

fn any_has_status(shown: [Text], status: Str) -> Bool {
  shown.any(it => it.contains("\"status\":\"{status}\""))
}

// It's too late just when an offer still binds her.
fn right_refusal(shown: [Text]) -> Str {
  is_bound = any_has_status(shown, "pending") or any_has_status(shown, "due")
  if is_bound { "409 no_open_round" } else { "404 not_found" }
}

fn check_withdrawal(ann: TestClient, reference: Str, to: Str, takes_offers: Bool) {
  before = shown_offers(ann, reference, to)
  reply = withdraw_offer(ann, reference, to)
  after = shown_offers(ann, reference, to)
  if takes_offers and any_has_status(before, "pending") {
    expect reply.status() == 204 and after == before.filter(it => not it.contains("pending"))
  } else {
    // The two views differ only if a round is settled between them.
    expect refusal(reply) == right_refusal(before) or refusal(reply) == right_refusal(after)
    expect after.size == before.size
  }
}

fn check_withdrawals(ann: TestClient, takes_offers: Bool) {
  for reference in ["A", "B"] {
    for to in ["deluxe", "suite"] { check_withdrawal(ann, reference, to, takes_offers) }
  }
}

test "over several rounds, a withdrawal's reply agrees with what the guest can see" (seed: u64) {
  set_time_limit(5m)
  with_hotel(desk => {
    (ann, eve) = (sign_up("ann"), sign_up("eve"))
    for reference in ["A", "B"] {
      expect book(desk, reference, "standard", 10, 13).status() == 201
      expect redeem(ann, code_for(desk, reference)).status() == 201
    }

    expect book(desk, "other", "suite", 10, 20).status() == 201
    var rng = random.new(seed), closes_at = Clock.now()
    for _ in 0..5 {
      closes_at += 1h
      round = open_round(desk, 10, 19, "{closes_at}").text_at("id")
      for _ in 0..8 {
        (reference, to) = (["A", "B"][rng.below(2)], ["deluxe", "suite"][rng.below(2)])
        match rng.below(14) {
          0..=4 => _ = make_offer(ann, reference, to, "40")
          5 | 6 => if book(desk, reference, "standard", [10, 19, 20][rng.below(3)], 22).status()
              == 201 {
            expect redeem(ann, code_for(desk, reference)).status() == 201
          }
          7 => _ = desk.delete("/desk/bookings/other")
          8 => _ = desk.delete("/desk/bookings/{reference}")
          9 => _ = desk.delete("/desk/bookings/{reference}/upgrade")
          10 => if desk.get("/desk/bookings/{reference}").status() == 200 {
            expect redeem([ann, eve][rng.below(2)], code_for(desk, reference)).status() == 201
          }
          else => check_withdrawal(ann, reference, to, takes_offers: true)
        }
      }

      // The step that closes the round takes a moment to notice the clock.
      move_clock(1h + 1s)
      check_withdrawals(ann, takes_offers: false)
      await_results(desk, round)
      check_withdrawals(ann, takes_offers: false)
    }
  })
}
