// The tables.
import server/db
import server/session_sql

pub type Migrations {}

// At startup the server runs any of these that it hasn't run before. To change a table, add a step
// at the end, and never edit one that has run.
pub Migrations is db.Schema {
  steps = [
    // Another app has another id, so neither starts on the other's database.
    db.app_id("3f0a793be591da5c"),
    db.step(
      "create_clerk",
      "create table clerk (name text primary key, password_hash text not null)",
    ),
    session_sql.create_table,
  ]
}
