// A guest withdraws an offer that won in an earlier round.
import server/scenarios { Reply, TestClient }
import ./scenes { code_for, redeem, refusal }
import ./won_chain {
  WonChain, end_upgrade, offer, offers_of, open_june_round, stay_form, with_won_chain,
}

with scenarios

fn withdraw(bo: TestClient) -> Reply { bo.delete("/bookings/B2/offers/deluxe") }

fn save_b2(desk: TestClient, check_in: Int, check_out: Int) -> Reply {
  desk.put("/desk/bookings/B2", stay_form("Bo", "standard", check_in, check_out).finish())
}

test "once an upgrade has been ended, a repeated withdrawal in a new round gets 404" {
  with_won_chain(hotel => {
    WonChain { desk, bo, .. } = hotel
    expect end_upgrade(desk, "B2").status() == 200
    expect refusal(withdraw(bo)) == "409 no_open_round"
    _ = open_june_round(desk)
    offer(bo, "B2", "deluxe", 30)
    expect withdraw(bo).status() == 204
    expect withdraw(bo).status() == 404
    expect offers_of(bo) == ["won 80.00: ended 0.00"]
  })
}

test "an offer whose upgrade stands can't be withdrawn, even if another round is open" {
  with_won_chain(hotel => {
    _ = open_june_round(hotel.desk)
    expect refusal(withdraw(hotel.bo)) == "409 no_open_round"
  })
}

test "once a booking is canceled, a withdrawal gets 404 if a round is open for its last dates" {
  with_won_chain(hotel => {
    WonChain { desk, bo, .. } = hotel
    expect save_b2(desk, 10, 12).status() == 200
    if each(true, false) { expect end_upgrade(desk, "B2").status() == 200 }
    expect desk.delete("/desk/bookings/B2").status() == 204
    _ = open_june_round(desk)
    expect refusal(withdraw(bo)) == "409 no_open_round"
    _ = open_june_round(desk, 10, 10)
    expect withdraw(bo).status() == 404
  })
}

test "if a canceled booking is made again for its guest, a withdrawal goes by the new stay" {
  with_won_chain(hotel => {
    WonChain { desk, bo, .. } = hotel
    expect desk.delete("/desk/bookings/B2").status() == 204
    expect save_b2(desk, 10, 12).status() == 201
    expect redeem(bo, code_for(desk, "B2")).status() == 201
    _ = open_june_round(desk)
    expect refusal(withdraw(bo)) == "409 no_open_round"
    _ = open_june_round(desk, 10, 10)
    offer(bo, "B2", "deluxe", 30)
    expect withdraw(bo).status() == 204
    expect withdraw(bo).status() == 404
    expect offers_of(bo) == ["won 80.00: canceled 0.00"]
  })
}
