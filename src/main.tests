// These tests run the real server on a simulated network, disk and clock, which starts on
// 2027-03-01 at 09:00 UTC.
import server/scenarios { Reply, TestClient, anonymous, as_user, kill, start }

with scenarios

const server_settings: List<Text> = ["MANAGER_NAME=manager", "MANAGER_PASSWORD=manager password"]

fn with_server(scene: fn()) { scenarios.run(main, settings: server_settings, scene) }

fn sign_up(name: Str) -> TestClient {
  as_user(name).with_login(anonymous().post("/join", "name={name}&password={name}+password", :form))
}

fn log_in(name: Str) -> TestClient {
  as_user(name)
    .with_login(anonymous().post("/login", "name={name}&password={name}+password", :form))
}

const suite = `{"name":"Suite","rank":3,"rooms":1}`

test "the desk enters a room type, which outlasts a crash" {
  with_server(() => {
    desk = log_in("manager")
    expect desk.put("/desk/room-types/suite", suite).status() == 201
    kill()
    start([])
    expect desk.put("/desk/room-types/suite", suite).status() == 200
    expect desk.put("/desk/room-types/suite", suite.replace("1", "-1")).status() == 400
    expect sign_up("ann").put("/desk/room-types/suite", suite).status() == 403
    expect anonymous().put("/desk/room-types/suite", suite).status() == 401
  })
}
