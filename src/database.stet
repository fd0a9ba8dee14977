// The tables.
import server/db
import ./migrations

// The groups of steps that built the database, oldest first.
pub table Upgrade    | steps: List<db.Step> {
  first_tables       | migrations.first_tables
  final_uploads      | migrations.final_uploads
  first_passwords    | migrations.first_passwords
  corrections        | migrations.corrections
  renames            | migrations.renames
  repeats            | migrations.repeats
  imported_sign_offs | migrations.imported_sign_offs
}

pub type Migrations {}

// At startup the server runs any of these that it hasn't run before.
pub Migrations is db.Schema { steps = Upgrade.all.flat_map(upgrade => upgrade.steps) }
