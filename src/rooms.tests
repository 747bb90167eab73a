import server/scenarios { anonymous, kill, start }
import ./helpers/requests { log_in, put_room_type, refusal, sign_up }
import ./helpers/scenes { with_hotel, with_server }

with scenarios

const suite = `{"name":"Suite","rank":3,"rooms":1}`

test "the desk enters a room type, which outlasts a crash" {
  with_server(() => {
    desk = log_in("manager")
    expect desk.put("/desk/room-types/suite", suite).status() == 201
    kill()
    start([])
    expect desk.put("/desk/room-types/suite", suite).status() == 200
    expect desk.put("/desk/room-types/suite", suite.replace("1", "-1")).status() == 400
    expect sign_up("ann").put("/desk/room-types/suite", suite).status() == 403
    expect anonymous().put("/desk/room-types/suite", suite).status() == 401
  })
}

test "guests see the room types in order of rank, and only the desk sees their stock" {
  with_hotel(desk => {
    listed = sign_up("ann").get("/room-types")
    expect listed.json_at("room_types.0")
      == `{"code":"standard","name":"standard","rank":1,"features":["step-free"]}`
    expect listed.text_at("room_types.2.code") == "suite"
    expect desk.get("/desk/room-types").int_at("room_types.0.rooms") == 2
  })
}

test "a feature has one spelling" {
  with_hotel(desk => {
    expect put_room_type(desk, "loft", 4, rooms: 1, features: ["Step-Free"]).status() == 400
  })
}

test "a hotel has at most 100 room types, and can still edit those" {
  with_hotel(desk => {
    for i in 3..100 {
      expect put_room_type(desk, "type-{i}", i, rooms: 1).status() == 201
    }

    expect refusal(put_room_type(desk, "loft", 4, rooms: 1)) == "409 too_many_room_types"
    expect put_room_type(desk, "suite", 3, rooms: 2).status() == 200
  })
}

test "renaming a room type keeps its hold and its features, until they're cleared" {
  with_hotel(desk => {
    expect put_room_type(desk, "suite", 3, rooms: 3, held: 2, features: ["tub"]).status() == 200
    renamed = `{"name":"Royal","rank":3,"rooms":3}`
    expect desk.put("/desk/room-types/suite", renamed).status() == 200
    for null in [`,"held":null}`, `,"features":null}`] {
      expect desk.put("/desk/room-types/suite", renamed.replace("}", null)).status() == 400
    }

    expect desk.get("/desk/room-types").json_at("room_types.2")
      == `{"code":"suite","name":"Royal","rank":3,"features":["tub"],"rooms":3,"held":2}`

    cleared = `{"name":"Royal","rank":3,"rooms":3,"held":0,"features":[]}`
    expect desk.put("/desk/room-types/suite", cleared).status() == 200
    expect desk.get("/desk/room-types").json_at("room_types.2")
      == `{"code":"suite","name":"Royal","rank":3,"features":[],"rooms":3,"held":0}`
  })
}
