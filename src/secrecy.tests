// Tests that no reply gives an offer away: before closing, after it, or in a nearly full round.
import server/scenarios { TestClient, anonymous }
import server/two_worlds
import ./helpers/requests {
  book, close_round, code_for, log_in, make_offer, open_round, put_room_type, redeem, refusal,
  result_for, sign_up, withdraw_offer,
}
import ./helpers/scenes { guest_with, with_hotel }

with scenarios

fn with_open_hotel(scene: fn()) { with_hotel(_ => scene()) }

fn hide_anns_offer(edit worlds: two_worlds.Worlds, from_desk: Bool) {
  desk = log_in("manager")
  ann = guest_with(desk, "ann", "standard", 10, 12)
  bo = guest_with(desk, "bo", "standard", 10, 12)
  expect open_round(desk, 10, 19).status() == 201
  expect make_offer(bo, "bo", "suite", "30").status() == 201
  outsiders: List<TestClient> = if from_desk { [desk] } else { [bo, anonymous()] }
  _ = worlds.secretly(owner: ann, outsiders, () => make_offer(ann, "ann", "suite", "77"))
}

test "before closing, another guest can't tell that Ann has made an offer" {
  set_time_limit(10m)
  two_worlds.run(with_open_hotel, worlds => hide_anns_offer(edit worlds, from_desk: false))
}

test "before closing, the desk can't tell that Ann has made an offer" {
  set_time_limit(10m)

  // Trying either of these ends with the round closed, and then the desk is meant to see.
  closing = ["POST /desk/rounds", "POST /desk/rounds/:id/close"]
  two_worlds.run(
    with_open_hotel,
    worlds => hide_anns_offer(edit worlds, from_desk: true),
    except: closing,
  )
}

// Ann wins the suite from Bo in both worlds.
test "after closing, another guest can't tell what Ann offered, or what else she offered for" {
  set_time_limit(10m)
  two_worlds.run(with_open_hotel, worlds => {
    desk = log_in("manager")
    ann = guest_with(desk, "ann", "standard", 10, 12)
    bo = guest_with(desk, "bo", "standard", 10, 12)
    round = open_round(desk, 10, 19).text_at("id")
    expect make_offer(bo, "bo", "suite", "30").status() == 201
    _ = worlds.secretly_either(
      owner: ann,
      outsiders: [bo],
      () => make_offer(ann, "ann", "suite", "77"),
      () => {
        expect make_offer(ann, "ann", "deluxe", "1").status() == 201
        make_offer(ann, "ann", "suite", "88")
      },
    )

    close_round(desk, round)
    expect result_for(ann, "suite") == "won" and result_for(bo, "suite") == "lost no_room"
    expect withdraw_offer(bo, "ann", "deluxe").status() == 404
    expect withdraw_offer(bo, "bo", "suite").status() == 404
  })
}

// This tries every route, so it also covers one that's added later.
test "a booking's next holder can't tell what Ann offered to win its upgrade" {
  set_time_limit(10m)
  two_worlds.run(with_open_hotel, worlds => {
    desk = log_in("manager")
    (ann, bo) = (guest_with(desk, "ann", "standard", 10, 12), sign_up("bo"))
    round = open_round(desk, 10, 19).text_at("id")
    _ = worlds.secretly_either(
      owner: ann,
      outsiders: [bo],
      () => make_offer(ann, "ann", "suite", "77"),
      () => make_offer(ann, "ann", "suite", "88"),
    )

    close_round(desk, round)
    expect redeem(bo, code_for(desk, "ann")).text_at("upgrade.to") == "suite"
    expect withdraw_offer(bo, "ann", "suite").status() == 404
  })
}

test "a booking's next holder sees its upgrade, but none of Ann's offers" {
  with_hotel(desk => {
    (ann, bo) = (guest_with(desk, "ann", "standard", 10, 12), sign_up("bo"))
    round = open_round(desk, 10, 19).text_at("id")
    expect make_offer(ann, "ann", "suite", "77").status() == 201
    expect make_offer(ann, "ann", "deluxe", "11").status() == 201
    close_round(desk, round)
    expect redeem(bo, code_for(desk, "ann")).json_at("upgrade")
      == `{"to":"suite","offered_by_holder":false}`
    expect bo.get("/offers").json_at("offers") == "[]"
    expect withdraw_offer(bo, "ann", "deluxe").status() == 404
  })
}

// Makes offers for 49,994 nights, which leaves the round room for six more.
fn nearly_fill_round(desk: TestClient) {
  filler = sign_up("filler")
  for i in 0..68 {
    expect put_room_type(desk, "t{i}", 10 + i, rooms: 1).status() == 201
  }

  for (reference, nights, offers) in [("a", 366, 68), ("b", 366, 68), ("c", 218, 1)] {
    expect book(desk, reference, "standard", 10, 10 + nights, overbook: true).status() == 201
    expect redeem(filler, code_for(desk, reference)).status() == 201
    for i in 0..offers {
      expect make_offer(filler, reference, "t{i}", "1").status() == 201
    }
  }
}

// Bo makes and withdraws offers that fit and offers that don't, at prices either side of Ann's.
// Returns all that he and the desk are sent.
fn probe(desk: TestClient, bo: TestClient, round: Str) -> List<Text> {
  var replies = List<scenarios.Reply>()
  for nights in [4, 5] {
    for to in ["deluxe", "suite"] {
      for nightly in ["0.01", "50", "10000000"] {
        replies.push(make_offer(bo, "bo{nights}", to, nightly))
        replies.push(bo.get("/offers"))
        replies.push(bo.get("/bookings/bo{nights}/upgrades"))
        replies.push(withdraw_offer(bo, "bo{nights}", to))
      }
    }
  }

  for report in ["", "/offers", "/chains", "/blocked-nights"] {
    replies.push(desk.get("/desk/rounds/{round}{report}"))
  }

  replies.map(reply => "{reply.status()} {reply.body}")
}

test "a nearly full round shows how many nights it has left, and nothing else of Ann's offer" {
  set_time_limit(120s)
  with_hotel(desk => {
    (ann, bo) = (guest_with(desk, "ann", "standard", 10, 12), sign_up("bo"))
    cy = guest_with(desk, "cy", "standard", 15, 17)
    for nights in [4, 5] {
      expect book(desk, "bo{nights}", "standard", 10, 10 + nights, overbook: true).status() == 201
      expect redeem(bo, code_for(desk, "bo{nights}")).status() == 201
    }

    round = open_round(desk, 10, 19).text_at("id")
    nearly_fill_round(desk)

    var seen = List<List<Text>>()
    for (guest, to, nightly) in [
      (ann, "suite", "0.02"),
      (ann, "suite", "9999999"),
      (ann, "deluxe", "50"),
      (cy, "deluxe", "60"),
    ] {
      expect make_offer(guest, guest.name, to, nightly).status() == 201
      seen.push(probe(desk, bo, round))
      expect withdraw_offer(guest, guest.name, to).status() == 204
    }

    expect seen.all(replies => replies == seen[0])

    // This much does show, as NOTES.md says: two nights of someone's leave room for four, not five.
    expect make_offer(bo, "bo5", "suite", "9").status() == 201
    expect refusal(make_offer(ann, "ann", "suite", "77")) == "409 round_full"
    expect ann.get("/offers").json_at("offers") == "[]"
    expect withdraw_offer(bo, "bo5", "suite").status() == 204
    expect make_offer(bo, "bo4", "suite", "9").status() == 201
    expect make_offer(ann, "ann", "suite", "77").status() == 201

    // A guest can still change their price when the round is exactly full.
    expect make_offer(ann, "ann", "suite", "78").status() == 200
  })
}
