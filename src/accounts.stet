// Signing up, logging in and out, passwords, and who is the chair or on the committee.
import error
import server/account
import server/http { Anyone, NoLimit, Request, Response, SignedIn }
import server/members
import server/saved_state { Tx }
import server/verbs { Verbs }
import ./access { Chair }
import ./state { database }

pub fn add_routes(edit router: http.Router<Text>) {
  router.write("POST /logout", log_out)
  router.write("PUT /committee/:id", appoint)
  router.write("DELETE /committee/:id", dismiss)

  // These hash a password, so they get a longer time limit.
  router.with(members.slow, group => {
    group.write("POST /join", join)
    group.write("POST /login", log_in)
    group.write("POST /password", change_password)
    group.write("PUT /chair/:id", hand_over)
  })
}

// server/members limits the rate of these two itself.
fn join(_: Anyone<NoLimit>, request: Request) -> Response {
  members.sign_up_by_name(request, database)
}

fn log_in(_: Anyone<NoLimit>, request: Request) -> Response {
  members.log_in_by_name(request, database)
}

fn log_out(caller: SignedIn<Text>, request: Request) -> Response {
  members.log_out(request, caller, database)
}

fn change_password(caller: SignedIn<Text>, request: Request) -> Response {
  old_password = account.password_in(request, "old_password")
  new_password = account.password_in(request, "new_password")
  members.new_password(request, caller, old_password, new_password, database, (_, member) => {
    member.to_response()
  })
}

fn appoint(chair: Chair, request: Request, id: Str) -> Response {
  give_role(chair, request, id, access.committee_role)
}

fn dismiss(chair: Chair, request: Request, id: Str) -> Response {
  give_role(chair, request, id, access.teacher_role)
}

fn give_role(chair: Chair, request: Request, id: Str, role: Int) -> Response {
  database.write(request, chair, (_, tx) => {
    access.check_role(tx, access.chair_role)
    _ = error.found(tx.members.get(id))
    set_role(edit tx, id, role, members.as_staff(chair))
    http.empty(204)
  })
}

fn hand_over(chair: Chair, request: Request, id: Str) -> Response {
  password = account.password_in(request)
  members.confirm_password(request, http.caller_of_staff(chair), password, database)

  // The store refuses this if the caller has stopped being the chair in the meantime.
  database.write(request, chair, (_, tx) => {
    _ = error.found(tx.members.get(id))
    make_only_chair(edit tx, id)
    http.empty(204)
  })
}

// Does nothing if the name has ever been used, so a restart never undoes a handover.
pub fn add_chair_from_env() {
  members.add_admin_from_env_with(
    "CHAIR_NAME",
    "CHAIR_PASSWORD",
    database,
    access.chair_role,
    (draft, chair) => make_only_chair(edit draft.tx, chair.id),
  )
}

fn make_only_chair(edit tx: Tx, id: Str) {
  access.check_role(tx, access.chair_role)

  // A staff permission wouldn't cover the chairs themselves.
  permission = members.allowed_by_app()
  for former in access.chair_ids(tx) { set_role(edit tx, former, access.teacher_role, permission) }
  set_role(edit tx, id, access.chair_role, permission)
}

fn set_role(edit tx: Tx, id: Str, role: Int, permission: members.Permission) {
  proved require tx.role >= access.chair_role

  members.set_role(edit tx, id, role, permission, database)
}
