// Signs off batches that have the same lines as one that's ready.
import keys
import sql
import tasks
import server/scenarios
import server/test_db
import ./desk {
  corrected, is_refused, new_batch, new_clerk, path_of, sign_off, status_of, with_server,
}

with scenarios
with Keys, keys.KeyChecks = desk.server_keys()

const line: Str = "123456782,000000012,125.00"

test "a batch that repeats a ready one is signed off only if that's confirmed" {
  with_server(() => {
    (ann, bo) = (new_clerk("ann"), new_clerk("bo"))
    a = new_batch(ann, line)
    again = desk.post_form(ann, [:file("file", "another.csv", "text/csv", "{line}\r\n".bytes)])
    b = path_of(again)
    expect again.status() == 201 and sign_off(bo, a).status() == 200

    for query in ["", "?repeat_confirmed=yes", "?digits_confirmed=true"] {
      expect desk.batch_repeated(sign_off(bo, b, query)) == a
      expect status_of(bo, b) == "accepted"
    }

    for query in ["", "?repeat_confirmed=true"] {
      expect is_refused(sign_off(ann, b, query), 403, "own_batch")
    }

    expect sign_off(bo, b, "?repeat_confirmed=true").status() == 200
    expect is_refused(sign_off(bo, b), 409, "already_ready")
    expect sign_off(bo, new_batch(ann, "123456782,000000012,125.01")).status() == 200
  })
}

test "of several ready batches that are repeated, the lowest id is named and not the first ready" {
  with_server(() => {
    (ann, bo) = (new_clerk("ann"), new_clerk("bo"))
    file = desk.paying(31)
    (a, b, c) = (new_batch(ann, file), new_batch(ann, file), new_batch(ann, file))
    expect sign_off(bo, b).status() == 200
    expect desk.batch_repeated(sign_off(bo, a)) == b
    expect sign_off(bo, a, "?repeat_confirmed=true").status() == 200
    expect desk.batch_repeated(sign_off(bo, c)) == a
  })
}

test "of a corrected batch and its resent file that are signed off at once, one is a repeat" {
  with_server(() => {
    (ann, signers) = (new_clerk("ann"), [new_clerk("bo"), new_clerk("cy")])
    paths = [
      corrected(ann, new_batch(ann, "213456782,000000012,8.00"), "1,123456782,000000012,8.00"),
      new_batch(ann, "123456782,000000012,8.00"),
    ]

    replies = tasks.map_index(2, i => sign_off(signers[i], paths[i]))
    winner = if replies[0].status() == 200 { 0 } else { 1 }
    expect replies[winner].status() == 200
    expect desk.batch_repeated(replies[1 - winner]) == paths[winner]
  })
}

test "of eight batches with the same lines that are signed off at once, one becomes ready" {
  with_server(() => {
    (ann, signers) = (new_clerk("ann"), [new_clerk("bo"), new_clerk("cy")])
    paths = List.filled_by(8, _ => new_batch(ann, line))
    replies = tasks.map_index(8, i => sign_off(signers[i % 2], paths[i]))
    [[ready]] = test_db.rows("select '/batches/' || id from batch where status = 'ready'")
      else panic("just one is ready")
    for i, reply in replies {
      expect if ready == paths[i] {
        reply.status() == 200
      } else {
        ready == desk.batch_repeated(reply)
      }
    }
  })
}

test "only true confirms a repeat, and a refusal doesn't use up the signer's key" {
  with_server(() => {
    (ann, bo) = (new_clerk("ann"), new_clerk("bo"))
    (a, b) = (new_batch(ann, line), new_batch(ann, line))
    keyed = bo.with_header("idempotency-key", "monday")
    expect sign_off(bo, a).status() == 200
    for query in desk.unconfirming("repeat_confirmed") + ["?numbers_confirmed=true"] {
      expect desk.batch_repeated(sign_off(keyed, b, query)) == a
    }

    expect sign_off(keyed, b, "?repeat_confirmed=true").status() == 200
  })
}

test "digits are confirmed before a repeat, and neither's parameter affects the other" {
  with_server(() => {
    (ann, bo) = (new_clerk("ann"), new_clerk("bo"))
    (swapped, written_in) = ("213456782,000000012,9.50", "1,213456783,000000012,9.50")
    a = corrected(ann, new_batch(ann, swapped), written_in)
    b = corrected(ann, new_batch(ann, swapped), written_in)
    expect sign_off(bo, a, "?digits_confirmed=true&repeat_confirmed=%ff").status() == 200

    for query in desk.unconfirming("digits_confirmed") {
      expect is_refused(sign_off(bo, b, query), 409, "confirm_digits")
      expect is_refused(sign_off(bo, b, "{query}&repeat_confirmed=true"), 409, "confirm_digits")
    }

    for query in desk.unconfirming("repeat_confirmed") {
      expect desk.batch_repeated(sign_off(bo, b, "{query}&digits_confirmed=true")) == a
    }

    expect sign_off(bo, b, "?digits_confirmed=true&repeat_confirmed=true").status() == 200
  })
}

test "batches from before the upgrade stay ready, and count as repeated" {
  old_rows: [Sql] = [
    """
      do $$ begin
        insert into clerk_name values ('ann', 'ann'), ('cy', 'cy');
        insert into clerk values ('ann', 'a hash', false, 'ann'), ('cy', 'a hash', false, 'cy');
        insert into batch (file_name, uploaded_by, line_count, rejected_count)
        select 'a.csv', 'ann', 1, 0 from generate_series(1, 3);
        insert into batch_line select id, 1, '123456782,000000012,125.00', 'accepted', '[]' from batch;
        update batch set signed_off_by = 'cy', signed_off_at = now() where id < 3;
      end $$
      """,
  ]

  desk.with_upgrade(before: :repeats, old_rows, () => {
    (bo, di) = (new_clerk("bo"), new_clerk("di"))
    expect test_db.rows("select status from batch order by id")
      == [["ready"], ["ready"], ["accepted"]]
    for path in ["/batches/3", new_batch(di, line)] {
      expect desk.batch_repeated(sign_off(bo, path)) is "/batches/1" | "/batches/2"
    }
  })
}
