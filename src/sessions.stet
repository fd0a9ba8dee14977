// Signing in and out.
import error
import json { Json }
import server/account
import server/db
import server/http { Anyone, NoLimit, Request, Response }
import server/session
import server/session_sql
import server/verbs { Verbs }
import ./access { AnyClerk, session_rules }
import ./names
import ./password

pub fn add_routes(edit router: http.Router<Text>) {
  router.read("GET /session", show_current)
  router.write("DELETE /session", sign_out)

  router.with(access.password_routes, group => {
    group.write("POST /session", sign_in)
    group.write("POST /session/end-others", end_others)
  })
}

data Current is Json { name: Text, must_change_password: Bool }

fn show_current(clerk: AnyClerk) -> Current {
  Current { name: names.present(clerk), must_change_password: clerk.must_change_password }
}

// `authenticate` slows down a guesser, so the route needs no limit of its own.
fn sign_in(_: Anyone<NoLimit>, request: Request) -> Response {
  name = account.text_in(request, "name").lower_ascii()

  // A rename can make a clerk's password their name, which anyone could guess.
  is_name = password.is_name_in(request, name)
  verified = account.authenticate(request, name, account.password_in(request), wanted => {
    if is_name { none } else { access.find_credentials_by_name(wanted) }
  })

  session.begin(request, verified, session_rules, http.empty(204))
}

fn sign_out(_: AnyClerk, request: Request) -> Response {
  session.end_current(request, session_rules, http.empty(204))
}

// This asks for the password, so that whoever finds an abandoned session can't use it to sign the
// real clerk out.
fn end_others(clerk: AnyClerk, request: Request) {
  given = account.password_in(request)

  // Wrong guesses are counted by name, along with those at signing in.
  name = names.present(clerk)
  verified = account.authenticate(request, name, given, _ => access.find_credentials(clerk.id))
      // A 401 would tell the client that its session had ended.
      catch error.Error { status: 401, .. } {
    fail error.forbidden("That password is wrong.")
  }

  // This session goes on under the password that was just given. So if it was opened with a first
  // password that has since been replaced, it would become one that reaches batches.
  if access.has_replaced_first_password(clerk) { fail error.new(401) }

  db.transaction(tx => session_sql.end_others(edit tx, request, verified, session_rules))
}
