// Where a test of the real server starts. Its network, disk and clock are simulated, and the time
// is 09:00 UTC on 31 May 2035. Each of these builds on the one before, so take the first that will
// do: `with_server`, `with_hotel`, `with_ann_and_bo` and `with_won_chain`.
import server/scenarios { TestClient, kill, move_clock, start }
import /src/main
import ./calendar { moment_of, wait_until }
import ./requests {
  book, close_round, code_for, log_in, make_offer, open_round, put_room_type, redeem, sign_up,
}

const server_settings: List<Text> = ["MANAGER_NAME=manager", "MANAGER_PASSWORD=manager password"]

pub fn with_server(scene: fn()) {
  scenarios.run(main.main, autostart: false, settings: server_settings, () => {
    move_clock(moment_of("2035-05-31T09:00:00Z") - Clock.now())
    start([])
    scene()
  })
}

// Runs a scene in a hotel with two standard rooms, a deluxe room and a suite. Only the suite has
// steps. The scene is given a client for the desk.
pub fn with_hotel(scene: fn(TestClient)) {
  with_server(() => {
    desk = log_in("manager")
    expect put_room_type(desk, "standard", 1, rooms: 2, features: ["step-free"]).status() == 201
    expect put_room_type(desk, "deluxe", 2, rooms: 1, features: ["step-free"]).status() == 201
    expect put_room_type(desk, "suite", 3, rooms: 1).status() == 201
    scene(desk)
  })
}

// There are ten standard rooms, a deluxe and a suite, all step-free. Ann has A1, a deluxe from 1 to
// 5 June, and Bo has B2, a standard from 2 to 4 June. The scene is given the desk, Ann and Bo.
pub fn with_ann_and_bo(scene: fn(TestClient, TestClient, TestClient)) {
  with_hotel(desk => {
    (ann, bo) = (sign_up("ann"), sign_up("bo"))
    expect put_room_type(desk, "standard", 1, rooms: 10, features: ["step-free"]).status() == 200
    expect put_room_type(desk, "suite", 3, rooms: 1, features: ["step-free"]).status() == 200
    expect book(desk, "A1", "deluxe", 1, 5, "Ann").status() == 201
    expect book(desk, "B2", "standard", 2, 4, "Bo").status() == 201
    expect redeem(ann, code_for(desk, "A1")).status() == 201
    expect redeem(bo, code_for(desk, "B2")).status() == 201
    scene(desk, ann, bo)
  })
}

pub data WonChain { desk: TestClient, ann: TestClient, bo: TestClient, round: Text }

// A1 wins the suite for 50, and B2 the deluxe for 40.
pub fn both_win(desk: TestClient, ann: TestClient, bo: TestClient) -> WonChain {
  round = open_round(desk, 1, 7).text_at("id")
  expect make_offer(ann, "A1", "suite", "50").status() == 201
  expect make_offer(bo, "B2", "deluxe", "40").status() == 201
  close_round(desk, round)
  WonChain { desk, ann, bo, round }
}

pub fn with_won_chain(scene: fn(WonChain)) {
  with_ann_and_bo((desk, ann, bo) => scene(both_win(desk, ann, bo)))
}

// Signs up a guest who holds a booking, whose reference is their name.
pub fn guest_with(
  desk: TestClient,
  name: Str,
  room_type: Str,
  check_in: Int,
  check_out: Int,
  requires: List<Text> = [],
) -> TestClient {
  guest = sign_up(name)
  expect book(desk, name, room_type, check_in, check_out, requires: requires).status() == 201
  expect redeem(guest, code_for(desk, name)).status() == 201
  guest
}

// Starts the server again at a later time, and returns a new client for the desk.
pub fn restart_at(moment: Str) -> TestClient {
  kill()
  wait_until(moment)
  start([])
  log_in("manager")
}
