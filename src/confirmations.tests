// The saves and cancellations that the desk has to confirm.
import json
import server/scenarios { Reply, TestClient }
import ./scenes { code_for, redeem, refusal, sign_up }
import ./won_chain { both_win, stay_form, with_ann_and_bo }

with scenarios

// `target` is a reference and any query, as in "A1?confirm=true".
fn save(desk: TestClient, target: Str, form: json.Writer) -> Reply {
  desk.put("/desk/bookings/{target}", form.finish())
}

test "another name is saved over a guest's booking only if that's confirmed" {
  with_ann_and_bo((desk, ann, _) => {
    as_it_was = ann.get("/bookings/A1").body
    (cys, annes) = (stay_form("Cy", "deluxe", 3, 6), stay_form("Anne", "deluxe", 1, 5))
    expect refusal(save(desk, "A1", cys)) == "409 another_guest"
    expect refusal(save(desk, "A1", annes)) == "409 another_guest"
    expect refusal(save(desk, "A1?confirm=false", annes)) == "409 another_guest"
    expect save(desk, "A1?confirm=maybe", annes).status() == 400
    expect ann.get("/bookings/A1").body == as_it_was

    expect save(desk, "A1?confirm=true", annes).status() == 200
    expect ann.get("/bookings/A1").text_at("guest_name") == "Anne"
    expect refusal(save(desk, "A1", stay_form("Ann", "deluxe", 1, 5))) == "409 another_guest"

    expect desk.delete("/desk/bookings/A1").status() == 204
    expect save(desk, "A1", cys).status() == 201
    expect ann.get("/bookings/A1").status() == 404
  })
}

test "a name changes freely until a code is issued, and a confirmed change keeps the code" {
  with_ann_and_bo((desk, _, _) => {
    cys = stay_form("Cy", "standard", 1, 3)
    expect save(desk, "C3", cys).status() == 201
    expect save(desk, "C3", stay_form("Cyrus", "standard", 1, 3)).status() == 200
    code = code_for(desk, "C3")
    expect refusal(save(desk, "C3", cys)) == "409 another_guest"
    expect save(desk, "C3?confirm=true", cys).status() == 200
    expect redeem(sign_up("cy"), code).text_at("guest_name") == "Cy"
  })
}

test "another_guest comes before the other conflicts, which confirming doesn't lift" {
  with_ann_and_bo((desk, ann, bo) => {
    cot: List<Text> = ["cot"]
    (oversold, lacking) = (stay_form("Cy", "deluxe", 2, 4), stay_form("Cy", "standard", 2, 4))
    for (form, next) in [
      (oversold, "sold_out"),
      (lacking.put("requires", cot), "missing_feature"),
    ] {
      expect refusal(save(desk, "B2", form)) == "409 another_guest"
      expect refusal(save(desk, "B2?confirm=true", form)) == "409 {next}"
    }

    expect save(desk, "B2", stay_form("Cy", "attic", 2, 4)).status() == 400
    _ = both_win(desk, ann, bo)
    longer = stay_form("Cy", "standard", 2, 5)
    expect refusal(save(desk, "B2", longer)) == "409 another_guest"
    expect refusal(save(desk, "B2?confirm=true", longer)) == "409 already_upgraded"
  })
}
