// Signing up, logging in and leaving.
import error
import json
import server/account
import server/http { Anyone, Body, NoLimit, Request, Response, SignedIn }
import server/members
import server/verbs { Verbs }
import ./state { database, State }

pub fn add_routes(edit router: http.Router<Text>) {
  router.write("POST /logout", log_out)

  // These hash a password, so they get a longer time limit.
  router.with(members.slow, group => {
    group.write("POST /join", join)
    group.write("POST /login", log_in)
    group.write("DELETE /me", leave)
  })

  members.on_removed(edit router, database, State.remove_member)
}

// server/members limits the rate of these two itself.
fn join(_: Anyone<NoLimit>, request: Request) -> Response {
  members.sign_up_by_name(request, database)
}

fn log_in(_: Anyone<NoLimit>, request: Request) -> Response {
  members.log_in_by_name(request, database)
}

fn log_out(caller: SignedIn<Text>, request: Request) -> Response {
  members.log_out(request, caller, database)
}

// A setter needn't send their password for ten minutes after logging in. The library checks none
// during its grace, so a request that has one gets no grace.
fn leave(caller: SignedIn<Text>, request: Request, body: Body) -> Response {
  password = password_if_sent(request, body)
  password_grace = if password is none { 600s } else { 0s }
  members.delete_account(request, caller, password, database, password_grace)
}

// Returns none only if the password is left out or null. The library also takes one for none if it
// isn't text.
fn password_if_sent(request: Request, body: Body) -> account.Password? {
  password = account.password_if_sent(request) catch unreadable {
    if unreadable.problems().any(it => it.field == "password") { fail unreadable_password() }
    fail unreadable
  }

  if password is none and has_password_in_json(body) { fail unreadable_password() }
  password
}

// A `json.Doc` input won't do, since it refuses some JSON that the library reads for a password.
fn has_password_in_json(body: Body) -> Bool {
  doc = json.parse(body.bytes) catch _ { return false }
  doc.at("password").has_value()
}

fn unreadable_password() -> error.Error {
  error.new(403, "the password can't be read as text", code: "bad_password")
}
