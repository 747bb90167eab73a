import json
import random
import server/scenarios { TestClient, anonymous, as_user, power_loss, start }
import ./helpers/requests { code_for, redeem, sign_up }
import ./helpers/scenes { guest_with, with_ann_and_bo, with_hotel, with_server }

with scenarios

test "the manager appoints and dismisses desk staff, who can't appoint others" {
  with_hotel(manager => {
    (dee, ann) = (sign_up("dee"), sign_up("ann"))
    expect dee.get("/desk/room-types").status() == 403
    expect manager.put("/desk/staff/dee", "").status() == 204
    expect dee.get("/desk/room-types").status() == 200

    expect dee.put("/desk/staff/ann", "").status() == 403
    expect dee.delete("/desk/staff/manager").status() == 403
    expect ann.put("/desk/staff/ann", "").status() == 403
    expect manager.put("/desk/staff/nobody", "").status() == 404
    expect manager.delete("/desk/staff/manager").status() == 403

    expect manager.delete("/desk/staff/dee").status() == 204
    expect dee.get("/desk/room-types").status() == 403
  })
}

fn restart_as(name: Str) {
  start(["MANAGER_NAME={name}", "MANAGER_PASSWORD={name} password"])
}

fn desk_status(client: TestClient) -> Int { client.get("/desk/rounds").status() }

test "someone who joined with an email address is appointed and dismissed by it" {
  with_server(() => {
    (manager, dee) = (requests.log_in("manager"), sign_up("dee@example.com"))
    expect manager.put("/desk/staff/dee@example.com", "").status() == 204
    expect desk_status(dee) == 200
    expect manager.delete("/desk/staff/Dee%40Example.com").status() == 204
    expect desk_status(dee) == 403
    expect manager.put("/desk/staff/nobody@example.com", "").status() == 404
  })
}

test "every name that can join can be appointed and dismissed" {
  with_server(() => {
    manager = requests.log_in("manager")
    for part in ["a", "É", "ß", "😀", "a b", "a+b", "a/b", "..", `a\b`, "a%2Fb", "a?b#c"] {
      for name in ["{part}", "{part}@example.com", "a@{part}"] {
        login = json.object().put("name", name).put("password", "a long password")
        joined = anonymous().post("/join", login.finish())
        (path, can_join) =
          ("/desk/staff/{name.percent_encode()}", not name.contains("/") and name != "..")
        expect joined.status() == if can_join { 200 } else { 400 }
        if not can_join { continue }
        clerk = as_user("clerk").with_login(joined)
        expect manager.put(path, "").status() == 204 and desk_status(clerk) == 200
        expect manager.delete(path).status() == 204 and desk_status(clerk) == 403
      }
    }
  })
}

test "a new manager takes the desk from all earlier staff, who keep their bookings" {
  with_hotel(manager => {
    (ann, bo) = (guest_with(manager, "ann", "deluxe", 10, 12), sign_up("bo"))
    expect manager.put("/desk/staff/ann", "").status() == 204

    restart_as("boss")
    boss = requests.log_in("boss")
    expect desk_status(boss) == 200
    for former in [manager, ann, requests.log_in("manager"), requests.log_in("ann")] {
      expect desk_status(former) == 403
    }

    expect ann.get("/bookings/ann").status() == 200
    expect boss.put("/desk/staff/ann", "").status() == 204

    // These names are taken, so nobody is added.
    for name in ["boss", "manager", "bo"] {
      restart_as(name)
      expect [boss, ann, manager, bo].map(it => desk_status(it)) == [200, 200, 403, 403]
    }
  })
}

test "only the latest manager, and those whom she has appointed, have the desk" (seed: u64) {
  set_time_limit(5m)
  with_server(() => {
    names: List<Text> = ["manager", "ann", "bo", "cy@desk", "dee@example.com"]
    var rng = random.new(seed), manager = "manager", clerks = Set<Text>()
    var accounts = Map<Text, TestClient>()
    accounts[manager] = requests.log_in(manager)
    for _ in 0..20 {
      name = names[rng.below(names.size)]
      match rng.below(6) {
        0 => if not accounts.has(name) { accounts[name] = sign_up(name) }
        1 => {
          restart_as(name)
          if not accounts.has(name) {
            accounts[name] = requests.log_in(name)
            manager = name
            clerks = Set()
          }
        }
        else => {
          caller = if rng.below(3) == 0 {
            accounts.keys()[rng.below(accounts.size)]
          } else {
            manager
          }

          (client, path, appoints) = (accounts[caller], "/desk/staff/{name}", rng.below(3) > 0)
          status = if appoints {
            client.put(path, "").status()
          } else {
            client.delete(path).status()
          }

          if caller != manager or name == manager {
            expect status == 403
          } else if not accounts.has(name) {
            expect status == 404
          } else {
            expect status == 204
            if appoints { _ = clerks.add(name) } else { _ = clerks.swap_remove(name) }
          }
        }
      }

      for who, client in accounts {
        expect desk_status(client) == if who == manager or clerks.has(who) { 200 } else { 403 }
      }
    }
  })
}

test "whatever fails as a manager is replaced, the old staff lose the desk" {
  set_time_limit(5m)
  with_server(() => {
    (manager, dee) = (requests.log_in("manager"), sign_up("dee"))
    expect manager.put("/desk/staff/dee", "").status() == 204
    simulate(() => restart_as("boss"))
    power_loss()
    restart_as("boss")
    expect [requests.log_in("boss"), manager, dee].map(it => desk_status(it)) == [200, 403, 403]
  })
}

test "a new manager's short password replaces nobody, and a code outlasts the clerk who issued it" {
  with_ann_and_bo((manager, ann, bo) => {
    expect manager.put("/desk/staff/ann", "").status() == 204
    code = code_for(ann, "B2")

    start(["MANAGER_NAME=boss", "MANAGER_PASSWORD=short"])
    expect anonymous().post("/login", "name=boss&password=short", :form).status() == 401
    expect [manager, ann].map(it => desk_status(it)) == [200, 200]

    restart_as("boss")
    expect [manager, ann].map(it => desk_status(it)) == [403, 403]
    expect redeem(bo, code).status() == 201
  })
}
