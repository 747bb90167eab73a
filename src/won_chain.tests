// A hotel where a chain has just won, for the tests of what happens to an upgrade afterward.
import server/scenarios { Reply, TestClient }
import ./scenes {
  book, close_round, code_for, june, log_in, make_offer, open_round, put_room_type, redeem, sign_up,
  with_server,
}

// A round's summary and its three reports.
pub fn results_of(desk: TestClient, round: Str) -> List<Text> {
  reports: List<Text> = ["", "/chains", "/offers", "/blocked-nights"]
  reports.map(report => desk.get("/desk/rounds/{round}{report}").body)
}

pub fn charges_path(first: Int = 1, last: Int = 7) -> Text {
  "/desk/charges?first_departure={june(first)}&last_departure={june(last)}"
}

// A page of charges, as in "B2 due 80.00, A1 canceled 0.00, total 80.00".
pub fn charges_on(page: Reply) -> Text {
  rows = List.filled_by(page.int_at("charges.size"), i => {
    (booking, status) = (page.text_at("charges.{i}.booking"), page.text_at("charges.{i}.status"))
    "{booking} {status} {page.json_at("charges.{i}.owed")}, "
  })

  "{rows.join("")}total {page.json_at("total_owed")}"
}

pub fn the_list(desk: TestClient) -> Text { charges_on(desk.get(charges_path())) }

// A guest's offers, latest first, as in "won 200.00: due 100.00".
pub fn offers_of(guest: TestClient) -> List<Text> {
  reply = guest.get("/offers")
  List.filled_by(reply.int_at("offers.size"), i => {
    at = "offers.{i}"
    charge = "{reply.text_at("{at}.charge.status")} {reply.json_at("{at}.charge.owed")}"
    "{reply.text_at("{at}.status")} {reply.json_at("{at}.total")}: {charge}"
  })
}

pub fn end_upgrade(desk: TestClient, reference: Str) -> Reply {
  desk.delete("/desk/bookings/{reference}/upgrade")
}

pub data WonChain { desk: TestClient, ann: TestClient, bo: TestClient, round: Text }

// There are ten standard rooms, a deluxe and a suite, all step-free. Ann has A1, a deluxe from 1 to
// 5 June, and Bo has B2, a standard from 2 to 4 June. The scene is given the desk, Ann and Bo.
pub fn with_ann_and_bo(scene: fn(TestClient, TestClient, TestClient)) {
  with_server(() => {
    (desk, ann, bo) = (log_in("manager"), sign_up("ann"), sign_up("bo"))
    for (code, rank, rooms) in [("standard", 1, 10), ("deluxe", 2, 1), ("suite", 3, 1)] {
      expect put_room_type(desk, code, rank, rooms, features: ["step-free"]).status() == 201
    }

    expect book(desk, "A1", "deluxe", 1, 5, "Ann").status() == 201
    expect book(desk, "B2", "standard", 2, 4, "Bo").status() == 201
    expect redeem(ann, code_for(desk, "A1")).status() == 201
    expect redeem(bo, code_for(desk, "B2")).status() == 201
    scene(desk, ann, bo)
  })
}

// A1 wins the suite for 50, and B2 the deluxe for 40.
pub fn both_win(desk: TestClient, ann: TestClient, bo: TestClient) -> WonChain {
  round = open_round(desk, 1, 7).text_at("id")
  expect make_offer(ann, "A1", "suite", "50").status() == 201
  expect make_offer(bo, "B2", "deluxe", "40").status() == 201
  close_round(desk, round)
  WonChain { desk, ann, bo, round }
}

pub fn with_won_chain(scene: fn(WonChain)) {
  with_ann_and_bo((desk, ann, bo) => scene(both_win(desk, ann, bo)))
}
