// Corrects batches through the server.
import csv
import json
import keys
import multipart
import sql
import tasks
import server/scenarios { TestClient, anonymous, kill, start }
import server/test_db
import ./desk {
  administrator, correct, corrected, good_line, is_refused, line_texts, new_batch, new_clerk,
  path_of, post_form, sign_off, status_of, stored_batch_count, with_server,
}
import ./batch_file

with scenarios
with Keys, keys.KeyChecks = desk.server_keys()

const first_file: Str = """
  from,to,amount
  123456782,000000012,125.00
  213456782,000000012,9.50
  000000024,000000050,0040.00
  000000036,000000024,0007.25
  """

const first_correction: Str = "3,123456782,000000012,9.50\n1,drop"
const second_correction: Str = "3,000000024,000000036,0040.00"

// A number that moved to another line when one was dropped needs this.
const confirmed: Str = "?numbers_confirmed=true"

const no_changes: Str = `{"changes":[]}`

fn sheet_numbers(client: TestClient, path: Str) -> List<Text> {
  csv.rows(client.get("{path}/rejected.csv").body, ',')[1..].map(row => row[0])
}

fn listed(client: TestClient, status: Str) -> List<Text> {
  page = client.get("/batches?status={status}")
  List.filled_by(page.int_at("items.size"), at => "/batches/{page.int_at("items.{at}.id")}")
}

test "a correction makes a new batch, and the old one is kept as replaced" {
  with_server(() => {
    (ann, bo) = (new_clerk("ann"), new_clerk("bo"))
    a = new_batch(ann, first_file)
    before = ann.get(a)
    expect not before.contains("replace")

    reply = correct(bo, a, first_correction)
    b = path_of(reply)
    expect reply.status() == 201 and ann.get(b).body == reply.body
    expect reply.text_at("batch.status") == "rejected"
      and reply.text_at("batch.uploaded_by") == "bo"
    expect reply.text_at("batch.file_name") == "bo's corrections.csv"
    expect reply.int_at("batch.replaces") == before.int_at("batch.id")
    expect not reply.contains("replaced_by")
    expect reply.int_at("batch.line_count") == 4 and reply.int_at("batch.rejected_count") == 1
    expect reply.json_at("lines") == json.encode(batch_file.read("""
      123456782,000000012,125.00
      123456782,000000012,9.50
      000000024,000000050,0040.00
      000000036,000000024,0007.25
      """))
    expect sheet_numbers(ann, b) == ["3"]

    after = ann.get(a)
    expect after.text_at("batch.status") == "replaced" and not after.contains("replaces")
    expect after.int_at("batch.replaced_by") == reply.int_at("batch.id")
    expect after.int_at("batch.line_count") == 5 and after.int_at("batch.rejected_count") == 3
    expect after.json_at("lines") == before.json_at("lines")
    expect sheet_numbers(ann, a) == ["1", "3", "4"]
    expect listed(ann, "rejected") == [b] and listed(ann, "replaced") == [a]
  })
}

test "a bad correction is refused by its position, and a replaced batch takes no other" {
  with_server(() => {
    bo = new_clerk("bo")
    a = new_batch(bo, first_file)
    b = corrected(bo, a, first_correction)
    for (file, position) in [
      ("4,drop", 1),
      ("5,drop", 1),
      ("03,drop", 1),
      ("3", 1),
      ("3,drop\n3,drop", 2),
    ] {
      reply = correct(bo, b, file)
      expect is_refused(reply, 400, "bad_correction") and reply.contains("line {position} ")
    }

    expect is_refused(correct(bo, a, "4,drop"), 409, "already_replaced")
    expect listed(bo, "rejected") == [b] and stored_batch_count() == 2
  })
}

test "the changes are from the first file, over every correction since" {
  with_server(() => {
    ann = new_clerk("ann")
    a = new_batch(ann, first_file)
    b = corrected(new_clerk("bo"), a, first_correction)
    c = corrected(new_clerk("cy"), b, second_correction, confirmed)
    entries = [
      `{"first_number":1,"was":"from,to,amount","digit_written_in":false}`,
      `{"first_number":3,"was":"213456782,000000012,9.50","number":2,"now":"123456782,000000012,9.50","digit_written_in":false}`,
      `{"first_number":4,"was":"000000024,000000050,0040.00","number":3,"now":"000000024,000000036,0040.00","digit_written_in":false}`,
    ]

    expect ann.get("{a}/changes").body == no_changes
    expect ann.get("{b}/changes").json_at("changes") == "[{entries[..2].join(",")}]"
    expect ann.get("{c}/changes").json_at("changes") == "[{entries.join(",")}]"
    expect ann.get("/batches/999/changes").status() == 404
  })
}

test "nobody who had a part in a batch can sign it off, and a replaced batch is never ready" {
  with_server(() => {
    (ann, bo, cy, di) = (new_clerk("ann"), new_clerk("bo"), new_clerk("cy"), new_clerk("di"))
    a = new_batch(ann, first_file)
    b = corrected(bo, a, first_correction)
    c = corrected(cy, b, second_correction, confirmed)
    expect listed(di, "accepted") == [c]

    for clerk in [ann, bo, cy] { expect is_refused(sign_off(clerk, c), 403, "own_batch") }

    for path in [a, b] {
      expect is_refused(sign_off(di, path), 409, "has_rejected_lines")
    }

    expect is_refused(correct(di, c, "1,drop"), 409, "not_rejected")
    expect sign_off(di, c).status() == 200 and listed(di, "ready") == [c]
    expect is_refused(correct(di, c, "1,drop"), 409, "not_rejected")
  })
}

test "the first uploader can't sign off after ten corrections by someone else" {
  with_server(() => {
    (ann, bo) = (new_clerk("ann"), new_clerk("bo"))
    var path = new_batch(ann, "oops")
    for _ in 0..9 { path = corrected(bo, path, "1,oops") }
    path = corrected(bo, path, "1,{good_line}")
    expect is_refused(sign_off(ann, path), 403, "own_batch")
    expect sign_off(new_clerk("cy"), path).status() == 200
  })
}

test "an upload's refusals come first, then the batch's, and then those of the file's lines" {
  with_server(() => {
    ann = new_clerk("ann")
    (accepted, replaced) = (new_batch(ann, good_line), new_batch(ann, "oops"))
    rejected = corrected(ann, replaced, "1,oops")
    file: multipart.Part = :file("file", "a.csv", "text/csv", "1,oops".bytes)
    for path in ["/batches/999", "/batches/not-a-number", accepted, replaced, rejected] {
      expect correct(anonymous(), path, "").status() == 401
      expect correct(administrator(), path, "").status() == 403
      expect ann.post("{path}/corrections", "1,oops", :text).status() == 415
      expect is_refused(post_form(ann, [file, file], "{path}/corrections"), 400, "not_one_file")
      expect is_refused(correct(ann, path, ""), 400, "empty")
      expect is_refused(correct(ann, path, concat(["1,", [0xff]])), 400, "not_text")
      expect is_refused(correct(ann, path, concat(["1,", [0]])), 400, "not_text")
      expect is_refused(correct(ann, path, "\n".repeat(100_001)), 413, "too_many_lines")
    }

    expect correct(ann, "/batches/999", "bad").status() == 404
    expect correct(ann, "/batches/not-a-number", "bad").status() == 404
    expect is_refused(correct(ann, accepted, "bad"), 409, "not_rejected")
    expect is_refused(correct(ann, replaced, "bad"), 409, "already_replaced")
    expect stored_batch_count() == 3
  })
}

test "ten corrections can lead to a batch, and none can leave it empty" {
  with_server(() => {
    ann = new_clerk("ann")
    var path = new_batch(ann, "oops")
    expect is_refused(correct(ann, path, "1,drop"), 400, "nothing_left")

    path = corrected(ann, path, "1, 123456782,000000012,1.00")
    expect line_texts(ann.get(path)) == [" 123456782,000000012,1.00"]
    expect ann.get(path).text_at("lines.0.verdict") == "malformed"

    for _ in 0..9 { path = corrected(ann, path, "1,oops") }
    expect ann.get("{path}/changes").body == no_changes
    for file in ["1,oops", "1,{good_line}", "bad"] {
      expect is_refused(correct(ann, path, file), 409, "too_many_corrections")
    }

    expect listed(ann, "rejected") == [path] and stored_batch_count() == 11
  })
}

// These would be lost if the new batch were written out as a file and read again.
test "a byte-order mark, a final CR and a blank last line stay in a corrected batch" {
  with_server(() => {
    ann = new_clerk("ann")
    path = new_batch(ann, "header\n\u{feff}{good_line}\n{good_line}\r\r\nb\nc")
    expect line_texts(correct(ann, path, "\u{feff}1,drop\r\n4,d\r\r\n5,\r\n"))
      == ["\u{feff}{good_line}", "{good_line}\r", "d\r", ""]
  })
}

// The test of roles can't try this, since a batch can only be corrected once.
test "a correction's reply has nobody's password hash" {
  with_server(() => {
    reply = correct(new_clerk("bo"), new_batch(new_clerk("ann"), "oops"), "1,{good_line}")
    expect reply.status() == 201
    for row in test_db.rows("select password_hash from clerk") {
      expect row[0] is some(hash) and not reply.contains(hash)
    }
  })
}

test "of eight corrections at once, one replaces the batch" {
  with_server(() => {
    clerks = [new_clerk("ann"), new_clerk("bo"), new_clerk("cy"), new_clerk("di")]
    path = new_batch(clerks[0], "oops")
    replies = tasks.map_index(8, i => correct(clerks[i % 4], path, "1,123456782,000000012,1.00"))
    expect replies.count(reply => reply.status() == 201) == 1
    expect replies.count(reply => is_refused(reply, 409, "already_replaced")) == 7
    expect stored_batch_count() == 2
  })
}

test "only a stored correction uses up its key, and it does for uploads too" {
  with_server(() => {
    ann = new_clerk("ann")
    (path, keyed) = (new_batch(ann, "oops"), ann.with_header("idempotency-key", "monday"))
    expect is_refused(correct(keyed, path, "2,drop"), 400, "bad_correction")
    next = corrected(keyed, path, "1,again")
    for tried in [path, next, "/batches/999"] {
      expect is_refused(correct(keyed, tried, "1,again"), 409, "already_done")
    }

    expect is_refused(desk.upload(keyed, good_line), 409, "already_done")
    expect stored_batch_count() == 2
  })
}

test "a correction that's retried is stored once and whole, whatever fails" {
  set_time_limit(5m)
  with_server(() => {
    ann = new_clerk("ann")
    (path, file) = (new_batch(ann, "oops\n{good_line}"), "1,{good_line}")
    _ = simulate(() => correct(ann, path, file))
    _ = correct(ann, path, file)
    expect test_db.rows("select status from batch order by id") == [["replaced"], ["accepted"]]
    expect test_db.rows("select number from batch_line").size == 4
  })
}

// test/largest_corrections.sh makes the same correction to 100,000 lines.
test "a batch from before corrections came can be corrected, and that outlasts a restart" {
  set_time_limit(2m)
  old_rows: [Sql] = [
    "insert into clerk values ('ann', 'a hash')",
    """
      do $$ begin
        insert into batch (file_name, uploaded_by, line_count, rejected_count)
        values ('old.csv', 'ann', 2500, 2500);
        insert into batch_line
        select 1, number, '213456782,000000012,9.50', 'bad_check_digit',
          '[\{"field": "from", "reason": "wrong_check_digit", "expected_digit": 3}]'
        from generate_series(1, 2500) number;
      end $$
      """,
  ]

  desk.with_upgrade(before: :corrections, old_rows, () => {
    bo = new_clerk("bo")
    expect listed(bo, "rejected") == ["/batches/1"]
    file = List.filled_by(2_500, at => "{at + 1},123456782,000000012,9.50").join("\n")
    expect correct(bo, "/batches/1", file).text_at("batch.status") == "accepted"

    paths = ["/batches/1", "/batches/2", "/batches/2/changes"]
    before = paths.map(path => bo.get(path).body)
    expect before[2].count(`"digit_written_in":false`) == 2_500
    expect not before[2].contains("true") and listed(bo, "replaced") == ["/batches/1"]

    kill()
    start([])
    expect paths.map(path => bo.get(path).body) == before
  })
}

// ## Digits that were written in

test "a digit that was expected of a later text than the first is noticed, and has to be confirmed" {
  with_server(() => {
    ann = new_clerk("ann")
    second = corrected(ann, new_batch(ann, "21345678,000000012,9.50"), "1,213456782,000000012,9.50")
    expect status_of(ann, second) == "rejected"
    expect ann.get(second).int_at("lines.0.problems.0.expected_digit") == 3

    path = corrected(ann, second, "1,213456783,000000012,9.50")
    expect status_of(ann, path) == "accepted"
    expect ann.get("{path}/changes").json_at("changes")
      == `[{"first_number":1,"was":"21345678,000000012,9.50","number":1,"now":"213456783,000000012,9.50","digit_written_in":true}]`

    bo = new_clerk("bo")
    for query in ["", "?digits_confirmed=true"] {
      expect is_refused(sign_off(ann, path, query), 403, "own_batch")
      expect is_refused(sign_off(bo, second, query), 409, "has_rejected_lines")
    }

    expect is_refused(sign_off(bo, path), 409, "confirm_digits")
    expect listed(bo, "accepted") == [path]
    expect sign_off(bo, path, "?digits_confirmed=true").status() == 200
    expect is_refused(sign_off(bo, path), 409, "already_ready")
  })
}

// Returns each change's `digit_written_in`.
fn marks(client: TestClient, path: Str) -> List<Bool> {
  reply = client.get("{path}/changes")
  List.filled_by(
    reply.int_at("changes.size"),
    at => reply.json_at("changes.{at}.digit_written_in") == "true",
  )
}

test "an expected digit that's written in on another line has to be confirmed" {
  with_server(() => {
    (ann, bo) = (new_clerk("ann"), new_clerk("bo"))
    for is_repeat in [false, true] {
      first = new_batch(ann, "from,to,amount\n213456782,000000012,9.50")
      path = corrected(ann, first, "1,213456783,000000012,9.50\n2,drop")
      expect marks(bo, path) == [true, false]
      expect is_refused(sign_off(bo, path), 409, "confirm_digits")

      var reply = sign_off(bo, path, "?digits_confirmed=true")
      if is_repeat {
        expect is_refused(reply, 409, "confirm_repeat")
        reply = sign_off(bo, path, "?digits_confirmed=true&repeat_confirmed=true")
      }

      expect reply.status() == 200
    }
  })
}

test "an expected digit counts in the other field, but not on a line that's unchanged" {
  with_server(() => {
    (ann, bo) = (new_clerk("ann"), new_clerk("bo"))
    moved = corrected(ann, new_batch(ann, "213456782,000000012,7.00"), "1,000000012,213456783,7.00")
    expect marks(bo, moved) == [true]

    first = new_batch(ann, "213456783,000000012,3.00\n213456782,000000012,4.00")
    path = corrected(ann, first, "2,123456782,000000012,4.00")
    expect marks(bo, path) == [false] and sign_off(bo, path).status() == 200
  })
}

test "a line is marked even if only its amount was mended, but a fresh upload never is" {
  with_server(() => {
    (ann, bo) = (new_clerk("ann"), new_clerk("bo"))
    first = new_batch(ann, "213456783,000000012,three\n213456782,000000012,4.00")
    path = corrected(ann, first, "1,213456783,000000012,3.00\n2,123456782,000000012,4.00")
    expect marks(bo, path) == [true, false]
    expect is_refused(sign_off(bo, path), 409, "confirm_digits")

    fresh = new_batch(ann, "213456783,000000012,4.00")
    expect bo.get("{fresh}/changes").body == no_changes and sign_off(bo, fresh).status() == 200
  })
}

test "only true confirms digits, and a refusal doesn't use up the signer's key" {
  with_server(() => {
    (ann, bo) = (new_clerk("ann"), new_clerk("bo").with_header("idempotency-key", "monday"))
    first = new_batch(ann, "header\n000000012,213456782,9.50\noops")
    second = corrected(ann, first, "1,drop\n2,000000012,213456783,9.50")

    // A later correction to another line doesn't hide it.
    path = corrected(ann, second, "2,{good_line}", confirmed)
    for query in desk.unconfirming("digits_confirmed") {
      expect is_refused(sign_off(bo, path, query), 409, "confirm_digits")
    }

    expect sign_off(bo, path, "?digits_confirmed=true").status() == 200
  })
}

test "the parameter changes nothing if no digit was written in" {
  with_server(() => {
    (ann, bo) = (new_clerk("ann"), new_clerk("bo"))
    for at, query in desk.unconfirming("digits_confirmed") + ["?digits_confirmed=true"] {
      swapped = new_batch(ann, "213456782,000000012,5.00")
      mended = corrected(ann, swapped, "1,{desk.paying(100 + at)}")
      for path in [mended, new_batch(ann, desk.paying(200 + at))] {
        expect sign_off(bo, path, query).status() == 200
      }
    }
  })
}
