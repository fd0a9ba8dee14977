// Who is calling, and which rows they may reach. A statement takes each table from one of these
// functions.

import keys
import sql
import server/auth
import server/http { Staff }
import server/tables

// ## Callers

// In order of rank, since the library knows a role by its number.
pub type Role = clerk | administrator

// A clerk's id is their name, which can't have parentheses.
const administrator_id: Str = "(administrator)"

pub fn sign_in(request: http.SignInRequest, admin_token: keys.Key) -> auth.SignIn<Text> {
  proof = auth.verify_key("ADMIN_TOKEN", request.bearer(), admin_token) catch e {
    return auth.key_unavailable(e)
  }

  auth.by_proof_lookup(proof, _ => :found(copy administrator_id, Int(Role.administrator)))
}

// ## Tables

pub type Clerks {}

Clerks is tables.OfMember {
  name = "clerk"
  member_column = "name"
}

pub fn all_clerks(administrator: Staff<Text>) -> sql.Writable<Clerks, sql.Everyone> {
  Clerks.whole().for_staff(administrator)
}
