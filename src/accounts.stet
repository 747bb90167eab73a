// Signing up, logging in, appointing desk staff and replacing the manager.
import error
import server/http { Anyone, NoLimit, Request, Response, SignedIn, Staff }
import server/members
import server/verbs { Verbs }
import ./roles { desk_role, guest_role, manager_role }
import ./state { database }

pub fn add_routes(edit router: http.Router<Text>) {
  router.write("POST /logout", log_out)
  router.write("PUT /desk/staff/:name", appoint)
  router.write("DELETE /desk/staff/:name", dismiss)

  // These hash a password, so they get a longer time limit.
  router.with(members.slow, group => {
    group.write("POST /join", join)
    group.write("POST /login", log_in)
  })
}

// Adds the manager that the settings name, if the name is new. The earlier staff become guests in
// the same change, so no crash can leave both with the desk.
pub fn install_manager() {
  members.add_admin_from_env_with(
    "MANAGER_NAME",
    "MANAGER_PASSWORD",
    database,
    role: manager_role,
    on_added: (draft, manager) => {
      for member in draft.tx.members.list().items {
        if member.role == guest_role or member.id == manager.id { continue }
        members.set_role(edit draft.tx, member.id, guest_role, members.allowed_by_app(), database)
      }
    },
  )
}

// server/members limits the rate of these two itself.
fn join(_: Anyone<NoLimit>, request: Request) -> Response {
  members.sign_up_by_name(request, database)
}

fn log_in(_: Anyone<NoLimit>, request: Request) -> Response {
  members.log_in_by_name(request, database)
}

fn log_out(caller: SignedIn<Text>, request: Request) -> Response {
  members.log_out(request, caller, database)
}

fn appoint(caller: Staff<Text>, request: Request, name: Str) -> Response {
  set_role(caller, request, name, desk_role)
}

fn dismiss(caller: Staff<Text>, request: Request, name: Str) -> Response {
  set_role(caller, request, name, guest_role)
}

fn set_role(caller: Staff<Text>, request: Request, name: Str, role: Int) -> Response {
  if caller.role < manager_role { fail error.forbidden() }
  database.write(request, caller, (_, tx) => {
    // No name is verified here, so an email address is a name like any other.
    member = error.found(tx.members.any_by_name(name))
    members.set_role(edit tx, member.id, role, members.as_staff(caller), database)
    http.empty(204)
  })
}
