// Who is calling, and which rows they may reach. A statement takes each table from one of these
// functions.

import error
import keys
import sql { Row }
import server/auth
import server/http { SignedIn, Staff }
import server/row_ids
import server/session
import server/tables
import server/verbs

// ## Callers

// In order of rank, since the library knows a role by its number. A newcomer is a clerk who has yet
// to change their password, so the administrator may know it.
pub type Role = newcomer | clerk | administrator

// A clerk's id is the name that they were added under, which can't have parentheses.
const administrator_id: Str = "(administrator)"

pub const session_rules = session.Rules { idle_timeout: 15m, lifetime: 12h }

// Passwords are hashed in a queue, so a route that takes one needs time to wait.
pub const password_routes = http.Options { time_limit: 60s, cancel_on_disconnect: true }

// The administrator sends a token, which is a setting. A clerk sends their session's cookie.
pub fn sign_in(request: http.SignInRequest, admin_token: keys.Key) -> auth.SignIn<Text> {
  proof = auth.verify_key("ADMIN_TOKEN", request.bearer(), admin_token) catch e {
    return auth.key_unavailable(e)
  }

  if proof is not none {
    return auth.by_proof_lookup(proof, _ => :found(copy administrator_id, Int(Role.administrator)))
  }

  // The role comes from the same read as the hash that the session has to match. If it were read
  // later, a session from the first password could get the role that came with the second.
  session.identify(request, session_rules, id => {
    found = find_account(id) else return :unknown
    :found(session.Stamp { hash: found.password_hash }, id, Int(found.role()))
  })
}

// A signed-in clerk, newcomer or not. They may look after their own sessions and password.
pub check AnyClerk {
  pub readonly id: Text,
  pub readonly owner: auth.Owner,
  pub readonly must_change_password: Bool,
}

pub AnyClerk is verbs.Caller<Text> {
  checks = ["clerk"]

  fn admit(take by: SignedIn<Text>, _given: (), edit _tx: verbs.NoDatabase) -> AnyClerk {
    must_change_password = by.role == Int(Role.newcomer)
    if not must_change_password and by.role != Int(Role.clerk) { fail not_a_clerk() }
    AnyClerk { id: by.id, owner: by.owner(), must_change_password }
  }
}

// A signed-in clerk whose password is their own. Nobody else can reach a batch.
pub check Clerk { pub readonly id: Text, by: SignedIn<Text> }

pub Clerk is verbs.Caller<Text> {
  checks = ["clerk", "own_password"]

  // `admit` would refuse a newcomer too, but the library turns that into a 409 if they repeat an
  // idempotency key from before they had to change their password.
  fn enter(by: SignedIn<Text>, _request: http.Request) {
    if by.role == Int(Role.newcomer) {
      fail error.forbidden("Change your password first.", code: "must_change_password")
    }
  }

  fn admit(take by: SignedIn<Text>, _given: (), edit _tx: verbs.NoDatabase) -> Clerk {
    claim succeeds == (by.role == Int(Role.clerk))
    claim if succeeds { result.id == old by.id }

    if by.role != Int(Role.clerk) { fail not_a_clerk() }
    Clerk { id: by.id, by }
  }
}

// Asking can fail, so it's left until a route needs the clerk's own rows.
pub fn Clerk.owner(self) -> auth.Owner { @by.owner() }

// The administrator outranks clerks, but can't do their work.
fn not_a_clerk() -> error.Error { error.forbidden("Only a clerk can do that.") }

// ## Tables

pub type Clerks {}

Clerks is tables.OfMember {
  name = "clerk"
  member_column = "id"
}

// Every name that a clerk has had, including their present one.
pub type ClerkNames {}

ClerkNames is tables.OfMember {
  name = "clerk_name"
  member_column = "clerk_id"
}

pub fn all_clerks(administrator: Staff<Text>) -> sql.Writable<Clerks, sql.Everyone> {
  Clerks.whole().for_staff(administrator)
}

pub fn all_names(administrator: Staff<Text>) -> sql.Writable<ClerkNames, sql.Everyone> {
  ClerkNames.whole().for_staff(administrator)
}

// The caller's row of `clerk`. An owner only comes from a signed-in clerk, of either kind.
pub fn own_account(owner: auth.Owner) -> sql.Writable<Clerks> { Clerks.writable(owner) }

pub fn own_names(owner: auth.Owner) -> sql.Rows<ClerkNames> { ClerkNames.readable(owner) }

// It's one office, so every clerk sees every batch.
pub type Batches {}

Batches is tables.Shared {
  name = "batch"
  fixed = ["file_name", "uploaded_by", "uploaded_at", "line_count", "rejected_count", "replaces"]
}

pub Batches is row_ids.Table {
  Key = Int
  fn column() -> row_ids.Column { Batches.whole().ids_in("id") }
}

pub type Lines {}

Lines is tables.Shared {
  name = "batch_line"
  fixed = ["batch_id", "number", "first_number", "text", "verdict", "problems"]
}

// The database fills this in, for each batch that has no rejected line.
pub type Digests {}

Digests is tables.Shared { name = "batch_digest" }

pub fn batches(_: Clerk) -> sql.Writable<Batches, sql.Everyone> { Batches.rows() }

pub fn lines(_: Clerk) -> sql.Writable<Lines, sql.Everyone> { Lines.rows() }

pub fn digests(_: Clerk) -> sql.Rows<Digests> { Digests.rows().read_only() }

// ## Lookups for signing in

// These can find any clerk's account, since they're how a caller comes to be known.
data Account is Row { id: Text, password_hash: Text, must_change_password: Bool }

fn Account.role(self) -> Role {
  if @must_change_password { :newcomer } else { :clerk }
}

fn find_account(id: Str) -> Account? { Clerks.whole().any_owner_lookup<Account>("id", id) }

// Returns a clerk's id and password hash, which is the pair that server/account asks for.
pub fn find_credentials(id: Str) -> (Text, Text)? {
  clerk = try find_account(id)
  (clerk.id, clerk.password_hash)
}

// The same, for whoever has this name now.
pub fn find_credentials_by_name(name: Str) -> (Text, Text)? {
  clerk = try Clerks.whole().any_owner_lookup<Account>("name", name)
  (clerk.id, clerk.password_hash)
}

// Says whether a caller who was let in as a newcomer is no longer one.
pub fn has_replaced_first_password(clerk: AnyClerk) -> Bool {
  clerk.must_change_password
    and find_account(clerk.id) is some(now)
    and not now.must_change_password
}
