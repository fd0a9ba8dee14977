// Tests the database's own rules, mostly by sending the statements that no route should.
import keys
import sql
import server/scenarios
import server/test_db
import ./desk { good_line, new_batch, new_clerk, sign_off, status_of, with_server, write_directly }

with scenarios
with Keys, keys.KeyChecks = desk.server_keys()

// Returns why the database refused the statements, if it did.
fn refusal(statements: [sql.Statement]) -> Text? {
  write_directly(statements) catch e { return "{e.detail()}" }
  none
}

// This asks for the rule by name, so that a mistyped statement doesn't pass for a refused one.
fn breaks(rule: Str, statements: [sql.Statement]) -> Bool {
  refusal(statements) is some(why) and why.contains(rule)
}

// ## Statements to send

// The columns of `batch` that these tests choose.
data NewBatch {
  id: Int = 1,
  uploader: Text = "ann",
  line_count: Int = 1,
  rejected_count: Int = 0,
  replaces: Int? = none,
  signer: Text? = none,
}

fn insert_batch(new: NewBatch) -> sql.Statement {
  """
    insert into batch (id, file_name, uploaded_by, line_count, rejected_count, replaces, signed_off_by, signed_off_at)
    values ({new.id}, 'a.csv', {new.uploader}, {new.line_count}, {new.rejected_count}, {new.replaces},
      {new.signer}, case when {new.signer is not none} then now() end)
    """
}

fn insert_line(
  number: Int,
  verdict: Str,
  batch_id: Int = 1,
  text: Str = "some text",
) -> sql.Statement {
  "insert into batch_line values ({batch_id}, {number}, {text}, {verdict}, '[]')"
}

// Inserts a batch of one line, and that line.
fn insert_whole(new: NewBatch) -> List<sql.Statement> {
  verdict: Str = if new.rejected_count == 0 { "accepted" } else { "malformed" }
  [insert_batch(new), insert_line(1, verdict, new.id)]
}

fn mark_replaced(id: Int, by: Int) -> sql.Statement {
  "update batch set replaced_by = {by} where id = {id}"
}

fn mark_signed_off(id: Int, by: Str) -> sql.Statement {
  "update batch set signed_off_by = {by}, signed_off_at = now() where id = {id}"
}

fn rename(id: Str, name: Str) -> List<sql.Statement> {
  [
    "insert into clerk_name values ({name}, {id}) on conflict do nothing",
    "update clerk set name = {name} where id = {id}",
  ]
}

// ## Uploads

test "the database refuses to edit or delete what was uploaded" {
  with_server(() => {
    (ann, _) = (new_clerk("ann"), desk.add_clerk("bo"))
    path = new_batch(ann, "{good_line}\n213456782,000000012,5.00")
    uploaded = ann.get(path).body

    expect breaks("upload_is_final", ["update batch set uploaded_by = 'bo'"])
    expect breaks("upload_is_final", ["update batch set file_name = 'another.csv'"])
    expect breaks("upload_is_final", ["update batch set uploaded_at = '2020-01-01Z'"])
    expect breaks("upload_is_final", ["update batch set line_count = 3"])
    expect breaks("upload_is_final", ["update batch set rejected_count = 0"])
    expect breaks("line_is_final", ["update batch_line set text = {good_line}"])
    expect breaks("line_is_final", ["update batch_line set verdict = 'accepted'"])
    expect breaks("line_is_kept", ["delete from batch_line where number = 2"])
    expect breaks("line_is_kept", ["delete from batch_line", "delete from batch"])
    expect breaks("batch_line_batch_id_fkey", ["delete from batch"])
    expect ann.get(path).body == uploaded
  })
}

fn counted(line_count: Int, rejected_count: Int) -> sql.Statement {
  insert_batch(NewBatch { line_count, rejected_count })
}

test "the database takes a batch only if its counts are true of its lines" {
  with_server(() => {
    _ = desk.add_clerk("ann")
    (first, second) = (insert_line(1, "accepted"), insert_line(2, "bad_check_digit"))
    rule = "counts_match_lines"
    expect breaks(rule, [counted(1, 0)])
    expect breaks(rule, [counted(2, 0), first])
    expect breaks(rule, [counted(2, 0), first, second])
    expect breaks(rule, [counted(2, 0), first, insert_line(2, "malformed")])
    expect breaks(rule, [counted(2, 2), first, second])
    expect breaks("line_is_counted", [counted(1, 0), first, second])
    expect breaks("line_is_counted", [counted(2, 1), second, insert_line(3, "accepted")])
    expect refusal([counted(2, 1), first, second]) is none
  })
}

test "no line can be added to a batch, before its sign-off or after" {
  with_server(() => {
    (ann, bo) = (new_clerk("ann"), new_clerk("bo"))
    path = new_batch(ann, good_line)
    if each(false, true) { expect sign_off(bo, path).status() == 200 }

    for verdict in ["accepted", "malformed"] {
      expect breaks("line_is_counted", [insert_line(0, verdict)])
      expect breaks("batch_line_pkey", [insert_line(1, verdict)])
      expect breaks("line_is_counted", [insert_line(2, verdict)])
    }

    expect ann.get(path).int_at("lines.size") == 1
  })
}

test "a batch that was miscounted before these rules came can't be signed off" {
  old_rows: [Sql] = [
    "insert into clerk values ('ann', 'a hash')",
    """
      insert into batch (file_name, uploaded_by, line_count, rejected_count)
      values ('miscounted.csv', 'ann', 1, 0), ('sound.csv', 'ann', 1, 0)
      """,
    "insert into batch_line values (1, 1, 'bad', 'malformed', '[]'), (2, 1, 'good', 'accepted', '[]')",
  ]

  desk.with_upgrade(before: :final_uploads, old_rows, () => {
    bo = new_clerk("bo")
    expect sign_off(bo, "/batches/1").status() == 500
    expect status_of(bo, "/batches/1") != "ready"
    expect sign_off(bo, "/batches/2").status() == 200
  })
}

test "a program with a temporary table named batch can't add a line to a ready batch" {
  with_server(() => {
    (ann, bo) = (new_clerk("ann"), new_clerk("bo"))
    expect sign_off(bo, new_batch(ann, good_line)).status() == 200
    expect breaks("line_is_counted", [
      "create temporary table batch (id bigint, line_count bigint)",
      insert_line(2, "bad_check_digit"),
    ])
  })
}

// Unless its path puts them last, a function finds the writer's temporary tables before ours. This
// leaves out the library's functions.
test "no function of ours can be made to check the wrong table" {
  with_server(() => {
    paths = test_db.rows("""
      select proname::text, array_to_string(proconfig, ';') from pg_proc
      where pronamespace = current_schema()::regnamespace and not starts_with(proname, 'st_')
      """)
    expect not paths.is_empty()
    expect paths.filter(row => row[1] != "search_path=public, pg_temp") == []
  })
}

// ## Repeats

test "a ready batch that another program wrote counts as repeated, and can't be hidden" {
  with_server(() => {
    (ann, bo) = (new_clerk("ann"), new_clerk("bo"))
    expect refusal([
      insert_batch(NewBatch { id: 900, line_count: 2, signer: "bo" }),
      insert_line(2, "accepted", batch_id: 900, text: desk.paying(2)),
      insert_line(1, "accepted", batch_id: 900, text: desk.paying(1)),
    ]) is none

    expect breaks("digest_is_final", ["update batch_digest set digest = ''"])
    expect breaks("digest_is_kept", ["delete from batch_digest"])
    path = new_batch(ann, "{desk.paying(1)}\n{desk.paying(2)}")
    expect desk.batch_repeated(sign_off(bo, path)) == "/batches/900"
  })
}

// ## Replacements

fn replace_batch(id: Int, by: Int) -> List<sql.Statement> {
  insert_whole(NewBatch { id: by, rejected_count: 1, replaces: id }) + [mark_replaced(id, by)]
}

test "the database lets only a rejected batch be replaced, and only once" {
  with_server(() => {
    ann = new_clerk("ann")
    _ = (new_batch(ann, "oops"), new_batch(ann, good_line))
    expect breaks("replaced_only_if_rejected", replace_batch(2, 3))
    expect breaks("replaces_an_earlier_batch", replace_batch(3, 3))
    expect breaks("replaces_is_mutual", insert_whole(NewBatch {
      id: 3,
      rejected_count: 1,
      replaces: 1,
    }))

    expect breaks("replaced_by_is_mutual", [mark_replaced(1, by: 2)])

    expect refusal(replace_batch(1, 3)) is none
    expect status_of(ann, "/batches/1") == "replaced"
    expect breaks("replaces_is_mutual", insert_whole(NewBatch {
      id: 4,
      rejected_count: 1,
      replaces: 1,
    }))

    expect breaks("replaces_is_mutual", replace_batch(1, 4))
    expect breaks("replaces_is_mutual", ["update batch set replaced_by = null"])
    expect breaks("replaces_is_final", ["update batch set replaces = null, replaced_by = null"])
  })
}

// ## Names

test "the database never lets a name pass to another clerk" {
  with_server(() => {
    _ = (desk.add_clerk("ann"), desk.add_clerk("bo"))
    expect refusal(rename("ann", "ann.lee")) is none
    expect breaks("clerk_name_key", rename("bo", "ann.lee"))
    expect breaks("name_is_own", rename("bo", "ann"))
    expect breaks("name_is_own", ["update clerk set name = 'rob' where id = 'bo'"])
    expect breaks("clerk_name_pkey", ["insert into clerk_name values ('ann', 'bo')"])
    expect breaks("name_is_final", ["update clerk_name set clerk_id = 'bo' where name = 'ann'"])
    expect breaks("name_is_kept", ["delete from clerk_name where name = 'ann'"])
    expect desk.add_clerk("ann").status() == 409 and desk.add_clerk("ann.lee").status() == 409
  })
}

// ## Sign-offs

test "the database itself refuses a sign-off that breaks a rule" {
  with_server(() => {
    ann = new_clerk("ann")
    _ = (desk.add_clerk("bo"), desk.add_clerk("cy"))
    accepted = desk.upload(ann, good_line).int_at("batch.id")
    rejected = desk.upload(ann, "a malformed line").int_at("batch.id")
    expect breaks("signed_off_by_second_clerk", [mark_signed_off(accepted, "ann")])
    expect breaks("signed_off_only_if_accepted", [mark_signed_off(rejected, "bo")])
    expect refusal([mark_signed_off(accepted, "bo")]) is none
    expect breaks("sign_off_is_final", [mark_signed_off(accepted, "cy")])
    expect ann.get("/batches/{accepted}").text_at("batch.signed_off_by") == "bo"
  })
}

test "the database itself refuses a sign-off by anyone who had a part in the batch" {
  with_server(() => {
    first = new_batch(new_clerk("ann"), "oops")
    second = desk.corrected(new_clerk("bo"), first, "1,oops again")
    id = desk.correct(new_clerk("cy"), second, "1,{good_line}").int_at("batch.id")
    di = new_clerk("di")
    for name in ["ann", "bo"] {
      expect breaks("signer_had_no_part", [mark_signed_off(id, name)])
    }

    expect breaks("signed_off_by_second_clerk", [mark_signed_off(id, "cy")])
    expect refusal([mark_signed_off(id, "di")]) is none
    expect status_of(di, "/batches/{id}") == "ready"
  })
}

test "the uploader can't sign off by putting the batch in another clerk's name" {
  with_server(() => {
    _ = (new_batch(new_clerk("ann"), good_line), desk.add_clerk("bo"))
    expect breaks("upload_is_final", [
      "update batch set uploaded_by = 'bo', signed_off_by = 'ann', signed_off_at = now()",
    ])
  })
}

test "neither the route nor the database takes a sign-off by an uploader under another name" {
  with_server(() => {
    (ann, bo, cy) = (new_clerk("ann"), new_clerk("bo"), new_clerk("cy"))
    corrected = desk.correct(bo, new_batch(ann, "oops"), "1,{good_line}")
    (path, id) = (desk.path_of(corrected), corrected.int_at("batch.id"))
    expect refusal(rename("ann", "ann.lee") + rename("bo", "rob") + rename("cy", "cyril")) is none

    for (client, name) in [(ann, "ann.lee"), (bo, "rob")] {
      expect desk.is_refused(sign_off(client, path), 403, "own_batch")
      expect breaks("signer_is_another_clerk", [mark_signed_off(id, name)])
    }

    expect sign_off(cy, path).text_at("signed_off_by") == "cyril"
  })
}

// ## Batches that arrive signed off

test "an upgraded database takes a batch that's already signed off only from a clerk with no part in it" {
  // Batch 2 got in before the upgrade, which it mustn't stop.
  old_rows: [Sql] = [
    """
      do $$ begin
        insert into clerk_name values ('ann', 'ann'), ('ann.lee', 'ann'), ('bo', 'bo');
        insert into clerk values ('ann', 'a hash', false, 'ann.lee'), ('bo', 'a hash', false, 'bo');
        insert into batch (file_name, uploaded_by, line_count, rejected_count, signed_off_by, signed_off_at)
        values ('a.csv', 'ann', 1, 1, null, null), ('b.csv', 'ann', 1, 0, 'ann.lee', now());
        insert into batch_line values
          (1, 1, 'oops', 'malformed', '[]'), (2, 1, '123456782,000000012,5.00', 'accepted', '[]');
      end $$
      """,
  ]

  desk.with_upgrade(before: :repeats, old_rows, () => {
    rule = "new_signer_is_another_clerk"
    expect breaks(rule, insert_whole(NewBatch { id: 900, uploader: "ann", signer: "ann.lee" }))
    expect breaks(
      rule,
      insert_whole(NewBatch { id: 900, uploader: "bo", signer: "ann.lee", replaces: 1 })
        + [mark_replaced(1, by: 900)],
    )

    expect refusal(insert_whole(NewBatch { id: 900, uploader: "ann", signer: "bo" })) is none
    expect test_db.rows("select status from batch order by id")
      == [["rejected"], ["ready"], ["ready"]]
  })
}

// Each lists a history's batches in the order they're written. The first upload is 0.
const write_orders: List<List<Int>> = [
  [0],
  [0, 1],
  [1, 0],
  [0, 1, 2],
  [0, 2, 1],
  [1, 0, 2],
  [1, 2, 0],
  [2, 0, 1],
  [2, 1, 0],
]

// Writes a history whose ids begin at `first`, and whose last batch is signed off.
fn import_history(
  first: Int,
  uploaders: [Str],
  signer: Str,
  order: [Int],
  arrives_signed: Bool,
) -> List<sql.Statement> {
  var statements = List<sql.Statement>()
  for at in order {
    (id, uploader) = (first + at, uploaders[at])
    replaces: Int? = if at == 0 { none } else { id - 1 }
    if at < order.size - 1 {
      statements += insert_whole(NewBatch { id, uploader, replaces, rejected_count: 1 })
    } else if arrives_signed {
      statements += insert_whole(NewBatch { id, uploader, replaces, signer })
    } else {
      statements += insert_whole(NewBatch { id, uploader, replaces })
        + [mark_signed_off(id, signer)]
    }
  }

  for id in first..first + order.size - 1 { statements.push(mark_replaced(id, by: id + 1)) }

  statements
}

test "a history is taken just when its signer had no part in it, however it's written" {
  set_time_limit(5m)
  arrives_signed = each(true, false)
  with_server(() => {
    uploaders: [Str] = ["ann", "bo.lee", "cy"]
    for name in ["ann", "bo", "cy", "di"] {
      _ = desk.add_clerk(name)
      expect refusal(rename(name, "{name}.lee")) is none
    }

    var first = 0
    for order in write_orders {
      for place, clerk in ["ann", "bo", "cy", "di"] {
        for signer in ["{clerk}", "{clerk}.lee"] {
          first += 10
          why = refusal(import_history(first, uploaders, signer, order, arrives_signed))
          had_part = place < order.size
          expect if had_part { why?.contains("sign") == true } else { why is none }
        }
      }
    }
  })
}

// ## The list in database.stet

const source: Str = embed "database.stet"

// This leaves out the library's tables, and the constraints that Postgres named after their table.
// A rule from db_rules is several triggers, whose names have a prefix and a number.
const names_in_database: Sql = """
  with ours as (
    select oid, relname from pg_class
    where relnamespace = current_schema()::regnamespace and relkind = 'r'
      and not starts_with(relname, 'st_') and relname <> 'acted_once')
  select relname || '.' || attname from ours join pg_attribute on attrelid = ours.oid
  where attnum > 0 and not attisdropped
  union
  select conname::text from ours join pg_constraint on conrelid = ours.oid
  where contype <> 't' and not starts_with(conname, relname)
  union
  select regexp_replace(tgname, '^st_rule_(.*)_[0-9]+$', '\\1')
  from ours join pg_trigger on tgrelid = ours.oid where not tgisinternal
  """

test "database.stet lists just the columns and rules that the database has" {
  entries = source.lines().filter_map(line => line.strip_prefix("//   "))
  listed = entries.map(entry => copy entry.cut(' ').0).filter(name => not name.is_empty())
  with_server(() => {
    expect listed.sorted() == test_db.rows(names_in_database).filter_map(row => row[0]).sorted()
  })
}
