import server/scenarios
import ./scenes { sign_up, with_hotel }

with scenarios

test "the manager appoints and dismisses desk staff, who can't appoint others" {
  with_hotel(manager => {
    (dee, ann) = (sign_up("dee"), sign_up("ann"))
    expect dee.get("/desk/room-types").status() == 403
    expect manager.put("/desk/staff/dee", "").status() == 204
    expect dee.get("/desk/room-types").status() == 200

    expect dee.put("/desk/staff/ann", "").status() == 403
    expect dee.delete("/desk/staff/manager").status() == 403
    expect ann.put("/desk/staff/ann", "").status() == 403
    expect manager.put("/desk/staff/nobody", "").status() == 404
    expect manager.delete("/desk/staff/manager").status() == 403

    expect manager.delete("/desk/staff/dee").status() == 204
    expect dee.get("/desk/room-types").status() == 403
  })
}
