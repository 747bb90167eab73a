// The saves and cancellations that the desk has to confirm.
import json
import tasks
import server/scenarios { Reply, TestClient }
import ./scenes { code_for, redeem, refusal, restart_at, sign_up, wait_until }
import ./won_chain {
  both_win, charges_on, end_upgrade, stay_form, the_list, with_ann_and_bo, with_won_chain,
}

with scenarios

// `target` is a reference and any query, as in "A1?confirm=true".
fn save(desk: TestClient, target: Str, form: json.Writer) -> Reply {
  desk.put("/desk/bookings/{target}", form.finish())
}

test "another name is saved over a guest's booking only if that's confirmed" {
  with_ann_and_bo((desk, ann, _) => {
    as_it_was = ann.get("/bookings/A1").body
    (cys, annes) = (stay_form("Cy", "deluxe", 3, 6), stay_form("Anne", "deluxe", 1, 5))
    expect refusal(save(desk, "A1", cys)) == "409 another_guest"
    expect refusal(save(desk, "A1", annes)) == "409 another_guest"
    expect refusal(save(desk, "A1?confirm=false", annes)) == "409 another_guest"
    expect save(desk, "A1?confirm=maybe", annes).status() == 400
    expect ann.get("/bookings/A1").body == as_it_was

    expect save(desk, "A1?confirm=true", annes).status() == 200
    expect ann.get("/bookings/A1").text_at("guest_name") == "Anne"
    expect refusal(save(desk, "A1", stay_form("Ann", "deluxe", 1, 5))) == "409 another_guest"

    expect desk.delete("/desk/bookings/A1").status() == 204
    expect save(desk, "A1", cys).status() == 201
    expect ann.get("/bookings/A1").status() == 404
  })
}

test "a name changes freely until a code is issued, and a confirmed change keeps the code" {
  with_ann_and_bo((desk, _, _) => {
    cys = stay_form("Cy", "standard", 1, 3)
    expect save(desk, "C3", cys).status() == 201
    expect save(desk, "C3", stay_form("Cyrus", "standard", 1, 3)).status() == 200
    code = code_for(desk, "C3")
    expect refusal(save(desk, "C3", cys)) == "409 another_guest"
    expect save(desk, "C3?confirm=true", cys).status() == 200
    expect redeem(sign_up("cy"), code).text_at("guest_name") == "Cy"
  })
}

test "another_guest comes before the other conflicts, which confirming doesn't lift" {
  with_ann_and_bo((desk, ann, bo) => {
    cot: List<Text> = ["cot"]
    (oversold, lacking) = (stay_form("Cy", "deluxe", 2, 4), stay_form("Cy", "standard", 2, 4))
    for (form, next) in [
      (oversold, "sold_out"),
      (lacking.put("requires", cot), "missing_feature"),
    ] {
      expect refusal(save(desk, "B2", form)) == "409 another_guest"
      expect refusal(save(desk, "B2?confirm=true", form)) == "409 {next}"
    }

    expect save(desk, "B2", stay_form("Cy", "attic", 2, 4)).status() == 400
    _ = both_win(desk, ann, bo)
    longer = stay_form("Cy", "standard", 2, 5)
    expect refusal(save(desk, "B2", longer)) == "409 another_guest"
    expect refusal(save(desk, "B2?confirm=true", longer)) == "409 already_upgraded"
  })
}

// A1's room type, from 1 June of a year.
fn deluxe_stay(guest_name: Str, year: Int, check_out: Int) -> json.Writer {
  json.object()
    .put("guest_name", guest_name)
    .put("room_type", "deluxe")
    .put("check_in", "{year}-06-01")
    .put("check_out", "{year}-06-{check_out.zero_pad(2)}")
}

test "an upgraded stay that's over is canceled or moved only if that's confirmed" {
  with_won_chain(hotel => {
    desk = hotel.desk
    expect save(desk, "A1", deluxe_stay("Ann", 2025, 5)).status() == 200
    expect refusal(desk.delete("/desk/bookings/A1")) == "409 stay_over"
    expect refusal(desk.delete("/desk/bookings/A1?confirm=false")) == "409 stay_over"
    expect desk.delete("/desk/bookings/A1?confirm=maybe").status() == 400
    for (guest_name, year, check_out) in [("Ann", 2025, 4), ("Ann", 2035, 5), ("Cy", 2035, 9)] {
      expect refusal(save(desk, "A1", deluxe_stay(guest_name, year, check_out))) == "409 stay_over"
    }

    expect refusal(save(desk, "A1", deluxe_stay("Cy", 2025, 5))) == "409 another_guest"
    expect save(desk, "A1", deluxe_stay("Ann", 2025, 5)).status() == 200
    expect charges_on(
      desk.get("/desk/charges?first_departure=2025-06-05&last_departure=2025-06-05")
    ) == "A1 due 200.00, total 200.00"

    expect refusal(save(desk, "A1?confirm=true", deluxe_stay("Ann", 2035, 6)))
      == "409 already_upgraded"
    moved = save(desk, "A1?confirm=true", deluxe_stay("Ann", 2035, 5))
    expect moved.status() == 200 and moved.json_at("upgrade.total") == "200.00"
  })
}

test "an upgraded stay is over from midnight on its check-out date, and no other stay is" {
  with_won_chain(_ => {
    desk = restart_at("2035-06-03T23:59:59Z")
    shortened = save(desk, "B2", stay_form("Bo", "standard", 3, 4))
    expect shortened.status() == 200 and shortened.json_at("upgrade.total") == "40.00"

    wait_until("2035-06-04T00:00:00Z")
    expect refusal(desk.delete("/desk/bookings/B2")) == "409 stay_over"
    expect refusal(end_upgrade(desk, "B2")) == "409 too_late"
    expect the_list(desk) == "B2 due 40.00, A1 due 200.00, total 240.00"
    expect desk.delete("/desk/bookings/B2?confirm=true").status() == 204
    expect the_list(desk) == "B2 canceled 0.00, A1 due 200.00, total 200.00"

    expect desk.delete("/desk/bookings/A1").status() == 204
    expect save(desk, "C3", stay_form("Cy", "standard", 1, 3)).status() == 201
    expect save(desk, "C3", stay_form("Cy", "standard", 1, 2)).status() == 200
    expect desk.delete("/desk/bookings/C3").status() == 204
  })
}

test "a confirmation covers its own request, and not one that races with it" {
  with_won_chain(hotel => {
    desk = hotel.desk
    expect save(desk, "A1", deluxe_stay("Ann", 2025, 5)).status() == 200
    replies = simulate(only: [], () => tasks.map_index(3, i => match i {
      0 => save(desk, "A1?confirm=true", deluxe_stay("Anne", 2024, 5))
      1 => save(desk, "A1", deluxe_stay("Cy", 2035, 5))
      else => desk.delete("/desk/bookings/A1")
    }))

    expect replies[0].status() == 200
    expect refusal(replies[1]) == "409 stay_over" and refusal(replies[2]) == "409 stay_over"
    expect hotel.ann.get("/bookings/A1").body == replies[0].body
  })
}

test "confirm takes other spellings of true and false, but can't be empty or repeated" {
  with_ann_and_bo((desk, _, _) => {
    annes = stay_form("Anne", "deluxe", 1, 5)
    expect refusal(save(desk, "A1?confirm=no", annes)) == "409 another_guest"
    expect save(desk, "A1?confirm=", annes).status() == 400
    expect save(desk, "A1?confirm=true&confirm=true", annes).status() == 400
    expect save(desk, "A1?confirm=1", annes).status() == 200
  })
}
