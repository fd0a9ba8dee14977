// These send the statements that no route should, to see that the database refuses them.
import keys
import sql
import tasks
import server/scenarios
import server/test_db
import ./main
import ./desk { good_line, new_batch, new_clerk, sign_off, status_of, with_server }

with scenarios
with Keys, keys.KeyChecks = desk.server_keys()

// Sends the statements in one transaction, as a faulty route or another program might. Returns why
// it was refused, if it was.
fn refusal(statements: [sql.Statement]) -> Text? {
  with db.Pool = db.new_pool(), db.Db = test_db.of_scene() {
    db.transaction(tx => {
      for statement in statements { tx.execute(statement) }
    }) catch e {
      return "{e.detail()}"
    }
  }

  none
}

// This asks for the rule by name, so that a mistyped statement doesn't pass for a refused one.
fn breaks(rule: Str, statements: [sql.Statement]) -> Bool {
  refusal(statements) is some(why) and why.contains(rule)
}

test "the database refuses to edit or delete what was uploaded" {
  with_server(() => {
    (ann, _) = (new_clerk("ann"), desk.add_clerk("bo"))
    path = new_batch(ann, "{good_line}\n213456782,000000012,5.00")
    uploaded = ann.get(path).body

    expect breaks("upload_is_final", ["update batch set uploaded_by = 'bo'"])
    expect breaks("upload_is_final", ["update batch set file_name = 'another.csv'"])
    expect breaks("upload_is_final", ["update batch set uploaded_at = '2020-01-01Z'"])
    expect breaks("upload_is_final", ["update batch set line_count = 3"])
    expect breaks("upload_is_final", ["update batch set rejected_count = 0"])
    expect breaks("line_is_final", ["update batch_line set text = {good_line}"])
    expect breaks("line_is_final", ["update batch_line set verdict = 'accepted'"])
    expect breaks("line_is_kept", ["delete from batch_line where number = 2"])
    expect breaks("line_is_kept", ["delete from batch_line", "delete from batch"])
    expect breaks("batch_line_batch_id_fkey", ["delete from batch"])
    expect ann.get(path).body == uploaded
  })
}

test "the uploader can't sign off by putting the batch in another clerk's name" {
  with_server(() => {
    _ = (new_batch(new_clerk("ann"), good_line), desk.add_clerk("bo"))
    expect breaks("upload_is_final", [
      "update batch set uploaded_by = 'bo', signed_off_by = 'ann', signed_off_at = now()",
    ])
  })
}

fn add_batch(line_count: Int, rejected_count: Int) -> sql.Statement {
  """
    insert into batch (id, file_name, uploaded_by, line_count, rejected_count)
    values (1, 'a.csv', 'ann', {line_count}, {rejected_count})
    """
}

fn add_line(number: Int, verdict: Str) -> sql.Statement {
  "insert into batch_line values (1, {number}, 'some text', {verdict}, '[]')"
}

test "the database takes a batch only if its counts are true of its lines" {
  with_server(() => {
    _ = desk.add_clerk("ann")
    (first, second) = (add_line(1, "accepted"), add_line(2, "bad_check_digit"))
    rule = "counts_match_lines"
    expect breaks(rule, [add_batch(1, 0)])
    expect breaks(rule, [add_batch(2, 0), first])
    expect breaks(rule, [add_batch(2, 0), first, second])
    expect breaks(rule, [add_batch(2, 0), first, add_line(2, "malformed")])
    expect breaks(rule, [add_batch(2, 2), first, second])
    expect breaks("line_is_counted", [add_batch(1, 0), first, second])
    expect breaks("line_is_counted", [add_batch(2, 1), second, add_line(3, "accepted")])
    expect refusal([add_batch(2, 1), first, second]) is none
  })
}

test "no line can be added to a batch, before its sign-off or after" {
  with_server(() => {
    (ann, bo) = (new_clerk("ann"), new_clerk("bo"))
    path = new_batch(ann, good_line)
    if each(false, true) { expect sign_off(bo, path).status() == 200 }

    for verdict in ["accepted", "malformed"] {
      expect breaks("line_is_counted", [add_line(0, verdict)])
      expect breaks("batch_line_pkey", [add_line(1, verdict)])
      expect breaks("line_is_counted", [add_line(2, verdict)])
    }

    expect ann.get(path).int_at("lines.size") == 1
  })
}

test "a batch that was miscounted before these rules came can't be signed off" {
  earlier_steps = Migrations.steps[..8]
  old_rows: [Sql] = [
    "insert into clerk values ('ann', 'a hash')",
    """
      insert into batch (file_name, uploaded_by, line_count, rejected_count)
      values ('miscounted.csv', 'ann', 1, 0), ('sound.csv', 'ann', 1, 0)
      """,
    "insert into batch_line values (1, 1, 'bad', 'malformed', '[]'), (2, 1, 'good', 'accepted', '[]')",
  ]

  test_db.run(main.main, earlier_steps, inserts: old_rows, () => {
    bo = new_clerk("bo")
    expect sign_off(bo, "/batches/1").status() == 500
    expect status_of(bo, "/batches/1") != "ready"
    expect sign_off(bo, "/batches/2").status() == 200
  })
}

test "clerks who upload and sign off at once all succeed" {
  with_server(() => {
    clerks = [new_clerk("ann"), new_clerk("bo"), new_clerk("cy"), new_clerk("di")]
    paths = tasks.map_index(4, i => {
      path = new_batch(clerks[i], "{good_line}\n".repeat(i + 1))
      expect sign_off(clerks[(i + 1) % 4], path).status() == 200
      path
    })

    for i, path in paths {
      shown = clerks[i].get(path)
      expect shown.text_at("batch.status") == "ready" and shown.int_at("lines.size") == i + 1
    }
  })
}

test "a program with a temporary table named batch can't add a line to a ready batch" {
  with_server(() => {
    (ann, bo) = (new_clerk("ann"), new_clerk("bo"))
    expect sign_off(bo, new_batch(ann, good_line)).status() == 200
    expect breaks("line_is_counted", [
      "create temporary table batch (id bigint, line_count bigint)",
      add_line(2, "bad_check_digit"),
    ])
  })
}

// Unless its path puts them last, a function finds the writer's temporary tables before ours. This
// leaves out the library's functions.
test "no function of ours can be made to check the wrong table" {
  with_server(() => {
    paths = test_db.rows("""
      select proname::text, array_to_string(proconfig, ';') from pg_proc
      where pronamespace = current_schema()::regnamespace and not starts_with(proname, 'st_')
      """)
    expect not paths.is_empty()
    expect paths.filter(row => row[1] != "search_path=public, pg_temp") == []
  })
}

// ## Repeats

test "a ready batch that another program wrote counts as repeated, and can't be hidden" {
  with_server(() => {
    (ann, bo) = (new_clerk("ann"), new_clerk("bo"))
    expect refusal([
      """
        insert into batch (id, file_name, uploaded_by, line_count, rejected_count, signed_off_by, signed_off_at)
        values (900, 'a.csv', 'ann', 2, 0, 'bo', now())
        """,
      "insert into batch_line values (900, 2, {desk.paying(2)}, 'accepted', '[]')",
      "insert into batch_line values (900, 1, {desk.paying(1)}, 'accepted', '[]')",
    ]) is none

    expect breaks("digest_is_final", ["update batch_digest set digest = ''"])
    expect breaks("digest_is_kept", ["delete from batch_digest"])
    path = new_batch(ann, "{desk.paying(1)}\n{desk.paying(2)}")
    expect desk.batch_repeated(sign_off(bo, path)) == "/batches/900"
  })
}

// ## Replacements

// Adds a batch of one line, which says that it replaces another.
fn add_replacement(id: Int, replaces: Int) -> List<sql.Statement> {
  [
    """
      insert into batch (id, file_name, uploaded_by, line_count, rejected_count, replaces)
      values ({id}, 'a.csv', 'ann', 1, 1, {replaces})
      """,
    "insert into batch_line values ({id}, 1, 'some text', 'malformed', '[]', 1)",
  ]
}

fn replace_batch(id: Int, by: Int) -> List<sql.Statement> {
  add_replacement(by, id) + ["update batch set replaced_by = {by} where id = {id}"]
}

test "the database lets only a rejected batch be replaced, and only once" {
  with_server(() => {
    ann = new_clerk("ann")
    _ = (new_batch(ann, "oops"), new_batch(ann, good_line))
    expect breaks("replaced_only_if_rejected", replace_batch(2, 3))
    expect breaks("replaces_an_earlier_batch", replace_batch(3, 3))
    expect breaks("replaces_is_mutual", add_replacement(3, 1))
    expect breaks("replaced_by_is_mutual", ["update batch set replaced_by = 2 where id = 1"])

    expect refusal(replace_batch(1, 3)) is none
    expect status_of(ann, "/batches/1") == "replaced"
    expect breaks("replaces_is_mutual", add_replacement(4, 1))
    expect breaks("replaces_is_mutual", replace_batch(1, 4))
    expect breaks("replaces_is_mutual", ["update batch set replaced_by = null"])
    expect breaks("replaces_is_final", ["update batch set replaces = null, replaced_by = null"])
  })
}

// ## Names

fn rename(id: Str, name: Str) -> List<sql.Statement> {
  [
    "insert into clerk_name values ({name}, {id}) on conflict do nothing",
    "update clerk set name = {name} where id = {id}",
  ]
}

test "the database never lets a name pass to another clerk" {
  with_server(() => {
    _ = (desk.add_clerk("ann"), desk.add_clerk("bo"))
    expect refusal(rename("ann", "ann.lee")) is none
    expect breaks("clerk_name_key", rename("bo", "ann.lee"))
    expect breaks("name_is_own", rename("bo", "ann"))
    expect breaks("name_is_own", ["update clerk set name = 'rob' where id = 'bo'"])
    expect breaks("clerk_name_pkey", ["insert into clerk_name values ('ann', 'bo')"])
    expect breaks("name_is_final", ["update clerk_name set clerk_id = 'bo' where name = 'ann'"])
    expect breaks("name_is_kept", ["delete from clerk_name where name = 'ann'"])
    expect desk.add_clerk("ann").status() == 409 and desk.add_clerk("ann.lee").status() == 409
  })
}

fn sign_off_as(name: Str) -> sql.Statement {
  "update batch set signed_off_by = {name}, signed_off_at = now() where status = 'accepted'"
}

test "neither the route nor the database takes a sign-off by an uploader under another name" {
  with_server(() => {
    (ann, bo, cy) = (new_clerk("ann"), new_clerk("bo"), new_clerk("cy"))
    path = desk.corrected(bo, new_batch(ann, "oops"), "1,{good_line}")
    expect refusal(rename("ann", "ann.lee") + rename("bo", "rob") + rename("cy", "cyril")) is none

    for (client, name) in [(ann, "ann.lee"), (bo, "rob")] {
      expect desk.is_refused(sign_off(client, path), 403, "own_batch")
      expect breaks("signer_is_another_clerk", [sign_off_as(name)])
    }

    expect sign_off(cy, path).text_at("signed_off_by") == "cyril"
  })
}

// ## Batches that arrive signed off

fn import_batch(
  id: Int,
  uploader: Str,
  signer: Str?,
  replaces: Int?,
  rejected_count: Int = 0,
) -> List<sql.Statement> {
  verdict: Str = if rejected_count == 0 { "accepted" } else { "malformed" }
  [
    """
      insert into batch (id, file_name, uploaded_by, line_count, rejected_count, replaces, signed_off_by, signed_off_at)
      values ({id}, 'a.csv', {uploader}, 1, {rejected_count}, {replaces}, {signer},
        case when {signer is not none} then now() end)
      """,
    "insert into batch_line values ({id}, 1, {desk.paying(77)}, {verdict}, '[]')",
  ]
}

test "an upgraded database takes a batch that's already signed off only from a clerk with no part in it" {
  // Batch 2 got in before the upgrade, which it mustn't stop.
  old_rows: [Sql] = [
    """
      do $$ begin
        insert into clerk_name values ('ann', 'ann'), ('ann.lee', 'ann'), ('bo', 'bo');
        insert into clerk values ('ann', 'a hash', false, 'ann.lee'), ('bo', 'a hash', false, 'bo');
        insert into batch (file_name, uploaded_by, line_count, rejected_count, signed_off_by, signed_off_at)
        values ('a.csv', 'ann', 1, 1, null, null), ('b.csv', 'ann', 1, 0, 'ann.lee', now());
        insert into batch_line values
          (1, 1, 'oops', 'malformed', '[]'), (2, 1, '123456782,000000012,5.00', 'accepted', '[]');
      end $$
      """,
  ]

  test_db.run(main.main, Migrations.steps[..23], inserts: old_rows, () => {
    rule = "new_signer_is_another_clerk"
    expect breaks(rule, import_batch(900, "ann", "ann.lee", none))
    expect breaks(
      rule,
      import_batch(900, "bo", "ann.lee", 1) + ["update batch set replaced_by = 900 where id = 1"],
    )

    expect refusal(import_batch(900, "ann", "bo", none)) is none
    expect test_db.rows("select status from batch order by id")
      == [["rejected"], ["ready"], ["ready"]]
  })
}

// Each lists a history's batches in the order they're written. The first upload is 0.
const write_orders: List<List<Int>> = [
  [0],
  [0, 1],
  [1, 0],
  [0, 1, 2],
  [0, 2, 1],
  [1, 0, 2],
  [1, 2, 0],
  [2, 0, 1],
  [2, 1, 0],
]

// Writes a history whose ids begin at `first`, and whose last batch is signed off.
fn import_history(
  first: Int,
  uploaders: [Str],
  signer: Str,
  order: [Int],
  arrives_signed: Bool,
) -> List<sql.Statement> {
  var statements = List<sql.Statement>()
  for at in order {
    (id, uploader) = (first + at, uploaders[at])
    replaces: Int? = if at == 0 { none } else { id - 1 }
    if at < order.size - 1 {
      statements += import_batch(id, uploader, none, replaces, rejected_count: 1)
    } else if arrives_signed {
      statements += import_batch(id, uploader, signer, replaces)
    } else {
      statements += import_batch(id, uploader, none, replaces) + [sign_off_as(signer)]
    }
  }

  for id in first..first + order.size - 1 {
    statements.push("update batch set replaced_by = {id + 1} where id = {id}")
  }

  statements
}

test "a history is taken just when its signer had no part in it, however it's written" {
  set_time_limit(5m)
  arrives_signed = each(true, false)
  with_server(() => {
    uploaders: [Str] = ["ann", "bo.lee", "cy"]
    for name in ["ann", "bo", "cy", "di"] {
      _ = desk.add_clerk(name)
      expect refusal(rename(name, "{name}.lee")) is none
    }

    var first = 0
    for order in write_orders {
      for place, clerk in ["ann", "bo", "cy", "di"] {
        for signer in ["{clerk}", "{clerk}.lee"] {
          first += 10
          why = refusal(import_history(first, uploaders, signer, order, arrives_signed))
          had_part = place < order.size
          expect if had_part { why?.contains("sign") == true } else { why is none }
        }
      }
    }
  })
}
