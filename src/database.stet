// The tables and their rules as they are today. src/migrations.stet has the steps that made them,
// where each rule's SQL can be found by its name. A test compares the names below with the
// database's, so bring them up to date when you add a step.
//
// A column can't be null unless its type has a `?`. The library keeps sessions and idempotency keys
// in tables of its own, which aren't listed.
//
// ## Tables
//
// A clerk's account:
//   clerk.id                    text          The key. It's the name that they were added under.
//   clerk.name                  text          Their present name, which is unique.
//   clerk.password_hash         text
//   clerk.must_change_password  boolean       True until they've replaced their first password.
//
// Every name that a clerk has had, including their present one:
//   clerk_name.name             text          The key.
//   clerk_name.clerk_id         text          Refers to clerk.
//
// An upload, or what a correction made of one:
//   batch.id                    bigserial     The key.
//   batch.file_name             text
//   batch.uploaded_by           text          Refers to clerk_name, for the name at that time.
//   batch.uploaded_at           timestamptz
//   batch.line_count            bigint        At least 1.
//   batch.rejected_count        bigint        From 0 to line_count.
//   batch.signed_off_by         text?         Refers to clerk_name, as uploaded_by does.
//   batch.signed_off_at         timestamptz?
//   batch.replaces              bigint?       The batch that was corrected to make this one.
//   batch.replaced_by           bigint?       The batch that a correction made of this one.
//   batch.status                text          Generated, and indexed with id. See `batch.Status`.
//
// A line of a batch:
//   batch_line.batch_id         bigint        Refers to batch, and is the key along with number.
//   batch_line.number           bigint
//   batch_line.first_number     bigint?       Its number in the first file, or null in that batch.
//   batch_line.text             text
//   batch_line.verdict          text
//   batch_line.problems         jsonb
//
// What a repeat is recognized by:
//   batch_digest.batch_id       bigint        The key. Refers to batch.
//   batch_digest.digest         bytea         A hash of the lines' texts, in order. It's indexed.
//
// ## Rules
//
// A name is one clerk's for good:
//   name_is_own                  A clerk's present name is one of theirs in clerk_name.
//   name_is_final                No row of clerk_name is edited.
//   name_is_kept                 No row of clerk_name is deleted.
//
// A stored batch is whole, and stays as it was:
//   counts_match_lines           Its counts are true of its lines, when it's added or signed off.
//   line_is_counted              Its lines are numbered from 1 to line_count, so none can be added.
//   upload_is_final              Its id, file name, uploader, time and counts never change.
//   line_is_final                No line is edited.
//   line_is_kept                 No line is deleted, and so no batch is.
//
// Only an accepted batch is signed off, and only once:
//   signed_off_only_if_accepted  A batch that's signed off has no rejected line.
//   sign_off_is_dated            It has both a signer and a time, or neither.
//   sign_off_is_final            A batch that's signed off is never updated.
//
// Nobody signs off a batch that they had a part in. The first two rules say all of that. The other
// two are older, and only compare names, so a rename would get past them:
//   signer_is_another_clerk      In an update, the signer isn't the clerk who uploaded the batch or
//                                one that led to it, under any of their names.
//   new_signer_is_another_clerk  The same holds of a batch that's inserted already signed off.
//   signed_off_by_second_clerk   The signer's name isn't the uploader's.
//   signer_had_no_part           In an update, it isn't on a batch that led to this one either.
//
// Only a rejected batch is replaced, and only once:
//   replaced_only_if_rejected    A batch that's replaced has a rejected line.
//   replaces_an_earlier_batch    A replacement has a higher id.
//   replaces_is_mutual           The batch in `replaces` has this one in `replaced_by`.
//   replaced_by_is_mutual        The batch in `replaced_by` has this one in `replaces`.
//   replaces_is_final            `replaces` never changes.
//
// A repeat can't be hidden:
//   record_digest                A batch with no rejected line gets its digest as it's committed.
//   digest_is_final              No digest is edited.
//   digest_is_kept               No digest is deleted.

import server/db
import ./migrations

// The groups of steps that built the database, oldest first.
pub table Upgrade    | steps: List<db.Step> {
  first_tables       | migrations.first_tables
  final_uploads      | migrations.final_uploads
  first_passwords    | migrations.first_passwords
  corrections        | migrations.corrections
  renames            | migrations.renames
  repeats            | migrations.repeats
  imported_sign_offs | migrations.imported_sign_offs
}

pub type Migrations {}

// At startup the server runs any of these that it hasn't run before.
pub Migrations is db.Schema { steps = Upgrade.all.flat_map(upgrade => upgrade.steps) }
