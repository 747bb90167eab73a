import server/scenarios { TestClient, start }
import ./scenes { guest_with, sign_up, with_hotel }

with scenarios

test "the manager appoints and dismisses desk staff, who can't appoint others" {
  with_hotel(manager => {
    (dee, ann) = (sign_up("dee"), sign_up("ann"))
    expect dee.get("/desk/room-types").status() == 403
    expect manager.put("/desk/staff/dee", "").status() == 204
    expect dee.get("/desk/room-types").status() == 200

    expect dee.put("/desk/staff/ann", "").status() == 403
    expect dee.delete("/desk/staff/manager").status() == 403
    expect ann.put("/desk/staff/ann", "").status() == 403
    expect manager.put("/desk/staff/nobody", "").status() == 404
    expect manager.delete("/desk/staff/manager").status() == 403

    expect manager.delete("/desk/staff/dee").status() == 204
    expect dee.get("/desk/room-types").status() == 403
  })
}

fn restart_as(name: Str) {
  start(["MANAGER_NAME={name}", "MANAGER_PASSWORD={name} password"])
}

fn desk_status(client: TestClient) -> Int { client.get("/desk/rounds").status() }

test "a new manager takes the desk from all earlier staff, who keep their bookings" {
  with_hotel(manager => {
    (ann, bo) = (guest_with(manager, "ann", "deluxe", 10, 12), sign_up("bo"))
    expect manager.put("/desk/staff/ann", "").status() == 204

    restart_as("boss")
    boss = scenes.log_in("boss")
    expect desk_status(boss) == 200
    for former in [manager, ann, scenes.log_in("manager"), scenes.log_in("ann")] {
      expect desk_status(former) == 403
    }

    expect ann.get("/bookings/ann").status() == 200
    expect boss.put("/desk/staff/ann", "").status() == 204

    // These names are taken, so nobody is added.
    for name in ["boss", "manager", "bo"] {
      restart_as(name)
      expect [boss, ann, manager, bo].map(it => desk_status(it)) == [200, 200, 403, 403]
    }
  })
}
