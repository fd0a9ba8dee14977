// These send the statements that no route should, to see that the database refuses them.
import keys
import sql
import server/scenarios
import server/test_db
import ./desk { good_line, new_batch, new_clerk, with_server }

with scenarios
with Keys, keys.KeyChecks = desk.server_keys()

// Sends the statements in one transaction, as a faulty route or another program might. Returns why
// it was refused, if it was.
fn refusal(statements: [sql.Statement]) -> Text? {
  with db.Pool = db.new_pool(), db.Db = test_db.of_scene() {
    db.transaction(tx => {
      for statement in statements { tx.execute(statement) }
    }) catch e {
      return "{e.detail()}"
    }
  }

  none
}

// This asks for the rule by name, so that a mistyped statement doesn't pass for a refused one.
fn breaks(rule: Str, statements: [sql.Statement]) -> Bool {
  refusal(statements) is some(why) and why.contains(rule)
}

test "the database refuses to edit or delete what was uploaded" {
  with_server(() => {
    (ann, _) = (new_clerk("ann"), desk.add_clerk("bo"))
    path = new_batch(ann, "{good_line}\n213456782,000000012,5.00")
    uploaded = ann.get(path).body

    expect breaks("upload_is_final", ["update batch set uploaded_by = 'bo'"])
    expect breaks("upload_is_final", ["update batch set file_name = 'another.csv'"])
    expect breaks("upload_is_final", ["update batch set uploaded_at = '2020-01-01Z'"])
    expect breaks("upload_is_final", ["update batch set line_count = 3"])
    expect breaks("upload_is_final", ["update batch set rejected_count = 0"])
    expect breaks("line_is_final", ["update batch_line set text = {good_line}"])
    expect breaks("line_is_final", ["update batch_line set verdict = 'accepted'"])
    expect breaks("line_is_kept", ["delete from batch_line where number = 2"])
    expect breaks("line_is_kept", ["delete from batch_line", "delete from batch"])
    expect breaks("batch_line_batch_id_fkey", ["delete from batch"])
    expect ann.get(path).body == uploaded
  })
}

test "the uploader can't sign off by putting the batch in another clerk's name" {
  with_server(() => {
    _ = (new_batch(new_clerk("ann"), good_line), desk.add_clerk("bo"))
    expect breaks("upload_is_final", [
      "update batch set uploaded_by = 'bo', signed_off_by = 'ann', signed_off_at = now()",
    ])
  })
}
