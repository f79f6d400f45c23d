// Signing up, logging in and changing a password. An account by itself gives access to nothing.
import error
import unicode
import server/account
import server/http { Anyone, NoLimit, Request, Response, SignedIn }
import server/members
import server/verbs { Verbs }
import ./state { database }

pub fn add_routes(edit router: http.Router<Text>) {
  router.write("POST /logout", log_out)

  // These hash a password, so they get a longer time limit.
  router.with(members.slow, group => {
    group.write("POST /join", join)
    group.write("POST /login", log_in)
    group.write("POST /password", change_password)
  })
}

// server/members limits the rate of these two itself.
fn join(_: Anyone<NoLimit>, request: Request) -> Response {
  members.sign_up_by_name(request, database)
}

fn log_in(_: Anyone<NoLimit>, request: Request) -> Response {
  members.log_in_by_name(request, database)
}

fn log_out(caller: SignedIn<Text>, request: Request) -> Response {
  members.log_out(request, caller, database)
}

// This ends all of the member's tokens, and the reply has a new one.
fn change_password(caller: SignedIn<Text>, request: Request) -> Response {
  old_password = account.password_in(request, "old_password")
  new_password = account.password_in(request, "new_password")
  refuse_own_name(caller, request)
  members.new_password(request, caller, old_password, new_password, database, (_, member) => {
    member.to_response()
  })
}

// server/members applies this one of its rules for passwords only at sign-up.
fn refuse_own_name(caller: SignedIn<Text>, request: Request) {
  member = database.members().get(caller.id) else panic("accounts are never removed")

  // `text_in` refuses a NUL, which a password may have but a name can't.
  password = account.text_in(request, "new_password") catch error.Error { status: 400, .. } {
    return
  }

  if unicode.name_key(password) == unicode.name_key(member.name) {
    fail error.bad_request(
      "the password can't be the name that you sign in with",
      code: "bad_password",
    )
  }
}
