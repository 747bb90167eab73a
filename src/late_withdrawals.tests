// A guest withdraws an offer whose round has closed.
import server/scenarios { move_clock }
import ./helpers/requests {
  await_results, book, close_round, code_for, end_upgrade, make_offer, offers_of, open_round,
  redeem, refusal, result_for, withdraw_offer,
}
import ./helpers/scenes { WonChain, both_win, with_ann_and_bo, with_won_chain }

with scenarios

test "once an upgrade has been ended, a withdrawal gets 404 unless there's a new offer" {
  with_won_chain(hotel => {
    WonChain { desk, bo, .. } = hotel
    expect end_upgrade(desk, "B2").status() == 200
    expect withdraw_offer(bo, "B2", "deluxe").status() == 404
    expect open_round(desk, 1, 7).status() == 201
    expect make_offer(bo, "B2", "deluxe", "30").status() == 201
    expect withdraw_offer(bo, "B2", "deluxe").status() == 204
    expect withdraw_offer(bo, "B2", "deluxe").status() == 404
    expect offers_of(bo) == ["won 80.00: ended 0.00"]
  })
}

test "an offer whose upgrade stands can't be withdrawn, even if another round is open" {
  with_won_chain(hotel => {
    expect open_round(hotel.desk, 1, 7).status() == 201
    expect refusal(withdraw_offer(hotel.bo, "B2", "deluxe")) == "409 no_open_round"
  })
}

test "once a booking is canceled, a withdrawal gets 404 whichever rounds are open" {
  with_won_chain(hotel => {
    WonChain { desk, bo, .. } = hotel
    expect book(desk, "B2", "standard", 10, 12, "Bo").status() == 200
    if each(true, false) { expect end_upgrade(desk, "B2").status() == 200 }
    expect desk.delete("/desk/bookings/B2").status() == 204
    expect open_round(desk, 1, 7).status() == 201
    expect withdraw_offer(bo, "B2", "deluxe").status() == 404
    expect open_round(desk, 10, 10).status() == 201
    expect withdraw_offer(bo, "B2", "deluxe").status() == 404
  })
}

test "if a canceled booking is made again for its guest, only his new offer can be withdrawn" {
  with_won_chain(hotel => {
    WonChain { desk, bo, .. } = hotel
    expect desk.delete("/desk/bookings/B2").status() == 204
    expect book(desk, "B2", "standard", 10, 12, "Bo").status() == 201
    expect redeem(bo, code_for(desk, "B2")).status() == 201
    expect open_round(desk, 1, 7).status() == 201
    expect withdraw_offer(bo, "B2", "deluxe").status() == 404
    expect open_round(desk, 10, 10).status() == 201
    expect make_offer(bo, "B2", "deluxe", "30").status() == 201
    expect withdraw_offer(bo, "B2", "deluxe").status() == 204
    expect withdraw_offer(bo, "B2", "deluxe").status() == 404
    expect offers_of(bo) == ["won 80.00: canceled 0.00"]
  })
}

test "an offer that lost leaves nothing to withdraw, and nor does a win that's canceled" {
  with_ann_and_bo((desk, ann, bo) => {
    first = open_round(desk, 1, 7).text_at("id")
    expect make_offer(bo, "B2", "deluxe", "40").status() == 201
    close_round(desk, first)
    expect result_for(bo, "deluxe") == "lost no_room"
    expect withdraw_offer(bo, "B2", "deluxe").status() == 404

    _ = both_win(desk, ann, bo)
    expect refusal(withdraw_offer(bo, "B2", "deluxe")) == "409 no_open_round"
    expect desk.delete("/desk/bookings/B2").status() == 204
    expect withdraw_offer(bo, "B2", "deluxe").status() == 404
    expect open_round(desk, 1, 7).status() == 201
    expect withdraw_offer(bo, "B2", "deluxe").status() == 404
    expect refusal(withdraw_offer(ann, "A1", "suite")) == "409 no_open_round"
  })
}

test "a withdrawal is too late from closing until the offer's charge stops being due" {
  with_won_chain(hotel => {
    WonChain { desk, bo, .. } = hotel
    expect end_upgrade(desk, "B2").status() == 200
    expect book(desk, "B2", "standard", 10, 12, "Bo").status() == 200
    round = open_round(desk, 10, 10).text_at("id")
    expect make_offer(bo, "B2", "deluxe", "30").status() == 201

    // The step that closes the round takes a moment to notice this.
    move_clock(3h)
    expect refusal(withdraw_offer(bo, "B2", "deluxe")) == "409 no_open_round"
    expect result_for(bo, "deluxe") == "pending"
    await_results(desk, round)
    expect result_for(bo, "deluxe") == "won"
    expect refusal(withdraw_offer(bo, "B2", "deluxe")) == "409 no_open_round"

    expect desk.delete("/desk/bookings/B2").status() == 204
    expect open_round(desk, 10, 10, closes_at: "2035-06-01T12:00:00Z").status() == 201
    expect withdraw_offer(bo, "B2", "deluxe").status() == 404
    expect offers_of(bo) == ["won 60.00: canceled 0.00", "won 80.00: ended 0.00"]
  })
}
