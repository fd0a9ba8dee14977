// Uploads batches through the server.
import keys
import multipart
import server/scenarios
import server/test_db
import ./desk {
  good_line, line_texts, new_batch, new_clerk, path_of, post_form, stored_batch_count, with_server,
}

with scenarios
with Keys, keys.KeyChecks = desk.server_keys()

test "an upload gets a verdict for each line, and another clerk sees the same" {
  with_server(() => {
    file = "{good_line}\r\n213456782,000000050,7.25\r\n12345678,000000012,1.00\r\n"
    reply = desk.upload(new_clerk("ann"), file)
    expect reply.status() == 201
    expect reply.text_at("batch.uploaded_by") == "ann"
    expect reply.text_at("batch.file_name") == "ann's batch.csv"
    expect reply.int_at("batch.line_count") == 3 and reply.int_at("batch.rejected_count") == 2

    expect reply.json_at("lines.0")
      == `{"number":1,"text":"123456782,000000012,5.00","verdict":"accepted","problems":[]}`
    expect reply.text_at("lines.1.verdict") == "bad_check_digit"
    expect reply.json_at("lines.1.problems.0")
      == `{"field":"from","reason":"wrong_check_digit","expected_digit":3}`
    expect reply.json_at("lines.1.problems.1") == `{"field":"to","reason":"remainder_ten"}`
    expect reply.text_at("lines.2.verdict") == "malformed"

    expect new_clerk("bo").get(path_of(reply)).body == reply.body
  })
}

test "a line is stored and shown as it was uploaded, and no corrected number appears" {
  with_server(() => {
    // The first has a swap. Undoing it gives 123456782, and a new check digit gives 213456783.
    texts = ["213456782,000000012,1.00", " 12 ,\t000000012,", "", "NULL", `\N`, `"{a,b}\"`, "é\r１"]
    ann = new_clerk("ann")
    shown = ann.get(new_batch(ann, texts.join("\n")))
    stored = test_db.rows("select text from batch_line order by number")
    expect shown.int_at("lines.size") == texts.size and stored.size == texts.size
    for i, text in texts {
      expect shown.text_at("lines.{i}.text") == text and stored[i][0] == text
    }

    expect not shown.contains("123456782") and not shown.contains("213456783")
  })
}

test "an account of zeros, a transfer to the same account and a huge amount are accepted" {
  with_server(() => {
    texts: List<Text> = ["000000000,000000000,1.00", "123456782,123456782,{"9".repeat(40)}.00"]
    reply = desk.upload(new_clerk("ann"), texts.join("\n"))
    expect reply.text_at("batch.status") == "accepted" and line_texts(reply) == texts
  })
}

test "a part of a form that has no file name is ignored" {
  with_server(() => {
    line = desk.paying(33)
    reply = post_form(new_clerk("ann"), [
      :file("file", "a.csv", "text/csv", line.bytes),
      :field("file", "oops"),
    ])
    expect reply.status() == 201 and reply.text_at("batch.status") == "accepted"
    expect line_texts(reply) == [line]
  })
}

test "an upload that can't be read is refused, and nothing is stored" {
  with_server(() => {
    ann = new_clerk("ann")
    file: multipart.Part = :file("file", "a.csv", "text/csv", good_line.bytes)
    expect desk.upload(ann, "").text_at("code") == "empty"
    expect desk.upload(ann, concat([good_line, [0xff]])).text_at("code") == "not_text"
    expect desk.upload(ann, concat([good_line, [0]])).text_at("code") == "not_text"
    expect desk.upload(ann, "\n".repeat(100_001)).status() == 413
    expect post_form(ann, [:field("file", good_line)]).text_at("code") == "not_one_file"
    expect post_form(ann, [file, file]).text_at("code") == "not_one_file"
    expect ann.post("/batches", good_line, :text).status() == 415
    expect stored_batch_count() == 0
  })
}

test "an upload that's retried under one key is stored once and whole, whatever fails" {
  set_time_limit(5m)
  with_server(() => {
    ann = new_clerk("ann").with_header("idempotency-key", "monday")
    file = "{good_line}\n{good_line}"
    _ = simulate(() => desk.upload(ann, file))
    _ = desk.upload(ann, file)
    expect stored_batch_count() == 1
    expect test_db.rows("select number from batch_line").size == 2
  })
}

test "a used key refuses that clerk's next upload, even of another file" {
  with_server(() => {
    (ann, bo) = (new_clerk("ann"), new_clerk("bo"))
    keyed = ann.with_header("idempotency-key", "monday")
    expect desk.upload(keyed, good_line).status() == 201
    for file in [good_line, "another file"] {
      reply = desk.upload(keyed, file)
      expect reply.status() == 409 and reply.text_at("code") == "already_done"
    }

    expect stored_batch_count() == 1
    expect desk.upload(bo.with_header("idempotency-key", "monday"), good_line).status() == 201
  })
}
