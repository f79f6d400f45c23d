// Members' accounts, and who is an administrator. An account by itself gives access to nothing.
import error
import unicode
import server/account
import server/http { Anyone, NoLimit, Request, Response, SignedIn, Staff }
import server/members
import server/verbs { Verbs }
import ./state { administrator, database }

pub fn add_routes(edit router: http.Router<Text>) {
  router.write("POST /logout", log_out)
  router.write("DELETE /administrators/:name", dismiss)

  // These hash a password, so they get a longer time limit.
  router.with(members.slow, group => {
    group.write("POST /join", join)
    group.write("POST /login", log_in)
    group.write("POST /password", change_password)
  })
}

// server/members limits the rate of these two itself.
fn join(_: Anyone<NoLimit>, request: Request) -> Response {
  members.sign_up_by_name(request, database)
}

fn log_in(_: Anyone<NoLimit>, request: Request) -> Response {
  members.log_in_by_name(request, database)
}

fn log_out(caller: SignedIn<Text>, request: Request) -> Response {
  members.log_out(request, caller, database)
}

// This ends all of the member's tokens, and the reply has a new one.
fn change_password(caller: SignedIn<Text>, request: Request) -> Response {
  old_password = account.password_in(request, "old_password")
  new_password = account.password_in(request, "new_password")
  refuse_own_name(caller, request)
  members.new_password(request, caller, old_password, new_password, database, (_, member) => {
    member.to_response()
  })
}

// server/members applies this one of its rules for passwords only at sign-up.
fn refuse_own_name(caller: SignedIn<Text>, request: Request) {
  member = database.members().get(caller.id) else panic("accounts are never removed")

  // `text_in` refuses a NUL, which a password may have but a name can't.
  password = account.text_in(request, "new_password") catch error.Error { status: 400, .. } {
    return
  }

  if unicode.name_key(password) == unicode.name_key(member.name) {
    fail error.bad_request(
      "the password can't be the name that you sign in with",
      code: "bad_password",
    )
  }
}

// If two administrators dismiss each other at once, the store refuses the second change, since its
// caller has lost the role. `as_staff` doesn't cover a member of the caller's own rank.
fn dismiss(caller: Staff<Text>, request: Request, name: Str) -> Response {
  database.write(request, caller, (_, tx) => {
    member = error.found(tx.members.by_name(name))
    if member.role < administrator { fail error.not_found() }
    if member.id == tx.user_id {
      fail error.conflict("you can't dismiss yourself", code: "own_name")
    }

    members.set_role(edit tx, member.id, 0, members.allowed_by_app(), database)
    http.empty(204)
  })
}
