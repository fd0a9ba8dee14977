// A service where payment clerks check the account numbers in batch files. Any number of copies can
// share the database. NOTES.md lists the rules that must always hold.

import cores
import keys
import settings
import system
import server/account
import server/config
import server/db { Db }
import server/http
import server/session
import server/session_sql
import ./access { Role }
import ./batches
import ./clerks
import ./correcting
import ./database
import ./sessions
import ./signing_off
import ./uploading

// The database can't tell who is really signing off, so a new route mustn't get around
// `mark_ready`.
claim never uses Db.write except [
  uploading.upload_batch,
  correcting.correct_batch,
  signing_off.mark_ready,
  clerks.create_clerk,
  clerks.rename_clerk,
  clerks.change_password,
  sessions.end_others,
]

fn add_routes(edit router: http.Router<Text>) {
  clerks.add_routes(edit router)
  sessions.add_routes(edit router)
  batches.add_routes(edit router)
  router.health("/healthz", () => true)
}

// HOSTS lists the names that the server answers to, and DATABASE_URL names the database.
fn main() {
  system.private_file_modes()  // so that this machine's other users can't read what it saves
  host = settings.host("HOST") else "127.0.0.1"
  port = settings.port("PORT") else 8080
  admin_token = Keys.get("ADMIN_TOKEN") else fail config.invalid("ADMIN_TOKEN", "it isn't set")
  if not keys.has_min_size(admin_token, 16) {
    fail config.invalid("ADMIN_TOKEN", "it's under 16 bytes, so it could be guessed")
  }

  http_config = http.Config { max_body: 65_536, staff_role: Int(Role.administrator) }

  // Check the settings first, since a migration can't be undone.
  http_config.validate(host)
  account.reserve_hash_memory()

  // Serializable uploads would conflict with one another, since the database counts their lines. At
  // this level, a handler has to lock a row that it checks and then writes, as a sign-off does, or
  // put the check in the write's own statement.
  var opened = db.open_from_settings(db.all_read_committed())
  opened.migrate<database.Migrations>()

  // Up to four cores serve requests. They share what's created above, and the database's
  // connections. Each has its own copy of anything that's created inside this call.
  cores.each(config.core_count(port), _ => {
    with Db = opened, session.Sessions = session_sql.in_db() {
      http.serve(
        host,
        port,
        http_config,
        request => access.sign_in(request, admin_token),
        http.json_errors,
        add_routes,
      )
    }
  })
}
