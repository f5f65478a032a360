// Signing up, logging in and leaving, and appointing staff.
import error
import server/account
import server/http { Anyone, NoLimit, Request, Response, SignedIn, Staff }
import server/members
import server/verbs { Verbs }
import ./state { State, admin_role, database, staff_role }

pub fn add_routes(edit router: http.Router<Text>) {
  router.write("POST /logout", log_out)
  router.write("PUT /staff/:id", appoint)
  router.write("DELETE /staff/:id", dismiss)

  // These hash a password, so they get a longer time limit.
  router.with(members.slow, group => {
    group.write("POST /join", join)
    group.write("POST /login", log_in)
    group.write("DELETE /me", leave)
  })

  database.background(edit router, operator => {
    members.clean_up_removed(operator, database, State.remove_member)
  })
}

// server/members limits the rate of these two itself.
fn join(_: Anyone<NoLimit>, request: Request) -> Response {
  members.sign_up_by_name(request, database)
}

fn log_in(_: Anyone<NoLimit>, request: Request) -> Response {
  members.log_in_by_name(request, database)
}

fn log_out(caller: SignedIn<Text>, request: Request) -> Response {
  members.log_out(request, caller, database)
}

// Ten minutes after logging in, a member has to send their password to do this.
fn leave(caller: SignedIn<Text>, request: Request) -> Response {
  password = account.password_if_sent(request)
  members.delete_account(request, caller, password, database, password_grace: 600s)
}

fn appoint(caller: Staff<Text>, request: Request, id: Str) -> Response {
  set_role(caller, request, id, staff_role)
}

fn dismiss(caller: Staff<Text>, request: Request, id: Str) -> Response {
  set_role(caller, request, id, 0)
}

// Staff can't dismiss each other, so they may not appoint anyone either.
fn set_role(caller: Staff<Text>, request: Request, id: Str, role: Int) -> Response {
  if caller.role < admin_role { fail error.forbidden("only an admin may do that") }
  database.write(request, caller, (_, tx) => {
    members.set_role(edit tx, id, role, members.as_staff(caller), database)
    http.empty(204)
  })
}
