// Corrects batches by numbers that an earlier sheet gave to other lines.
import keys
import server/scenarios
import ./desk {
  correct, corrected, good_line, is_refused, line_texts, new_batch, new_clerk, path_of,
  position_to_confirm, status_of, stored_batch_count, with_server,
}

with scenarios
with Keys, keys.KeyChecks = desk.server_keys()

const first_file: Str = "from,to,amount\n213456782,000000012,9.50\n000000024,000000050,40.00"

test "a number that another rejected line had is used only if that's confirmed" {
  with_server(() => {
    ann = new_clerk("ann")
    c = corrected(ann, new_batch(ann, first_file), "1,drop")
    late = "2,123456782,000000012,9.50"
    expect position_to_confirm(correct(ann, c, late)) == 1
    expect status_of(ann, c) == "rejected"
    expect is_refused(correct(ann, c, "{late}\n3,drop"), 400, "bad_correction")

    keyed = ann.with_header("idempotency-key", "monday")
    both = "1,123456782,000000012,9.50\n2,000000024,000000012,40.00"
    expect position_to_confirm(correct(keyed, c, both)) == 1
    expect stored_batch_count() == 2

    reply = correct(keyed, c, both, "?numbers_confirmed=true")
    expect reply.status() == 201 and reply.text_at("batch.status") == "accepted"
    expect reply.int_at("lines.size") == 2
    expect reply.text_at("lines.0.text") == "123456782,000000012,9.50"
    expect reply.text_at("lines.1.text") == "000000024,000000012,40.00"
  })
}

test "a number has to be confirmed even to drop its line, or to leave its text as it is" {
  with_server(() => {
    ann = new_clerk("ann")
    second = corrected(ann, new_batch(ann, "a\nb\nc"), "1,drop")
    for file in ["1,b", "1,drop"] { expect position_to_confirm(correct(ann, second, file)) == 1 }

    reply = correct(ann, second, "1,b", "?numbers_confirmed=true")
    expect reply.status() == 201
    expect ann.get("{path_of(reply)}/changes").json_at("changes")
      == `[{"first_number":1,"was":"a","digit_written_in":false}]`
  })
}

test "a number that only an accepted line or the same line had needs no confirmation" {
  with_server(() => {
    ann = new_clerk("ann")
    var path = new_batch(ann, "oops\n123456782,000000012,5.00\n213456782,000000012,6.00")
    for file in ["1,drop", "2,oops again", "2,123456782,000000012,6.00"] {
      path = corrected(ann, path, file)
    }

    expect status_of(ann, path) == "accepted"
  })
}

test "the position is that of the first such number in the file, on whichever sheet it was" {
  with_server(() => {
    ann = new_clerk("ann")

    // Number 4 was a different rejected line's only in the first batch, and 5 only in the second.
    first = new_batch(ann, "a\nb\n{good_line}\nd\n{good_line}\nf\ng")
    second = corrected(ann, first, "2,drop")
    third = corrected(ann, second, "3,drop")
    expect position_to_confirm(correct(ann, third, "1,x\n4,x\n5,x")) == 2
    expect position_to_confirm(correct(ann, third, "1,x\n5,drop\n4,x")) == 2
    expect correct(ann, third, "1,x").status() == 201
  })
}

test "only true confirms the numbers, and every other refusal comes first" {
  with_server(() => {
    ann = new_clerk("ann")
    first = new_batch(ann, "a\nb\n{"c".repeat(3 << 20)}")
    path = corrected(ann, first, "1,drop")
    others: List<Text> = ["?digits_confirmed=true", "?repeat_confirmed=true"]
    for query in desk.unconfirming("numbers_confirmed") + others {
      expect position_to_confirm(correct(ann, path, "1,x", query)) == 1
    }

    expect is_refused(correct(ann, first, "1,x"), 409, "already_replaced")
    expect is_refused(correct(ann, path, "1,drop\n2,drop"), 400, "nothing_left")
    expect is_refused(correct(ann, path, "1,{"x".repeat(2 << 20)}"), 413, "too_large")
  })
}

// ## Branches that write from any sheet

// Each line's text says which payment it is, so it's plain which one a correction reached.
data Payment { amount: Int, text: Text }

type Wish = drop | mend | botch
type Age = Int where 0 <= it <= 3
type Number = Int where 1 <= it <= 3

// It's about one line of the sheet that's `age` batches old.
data Letter { age: Age, number: Number, wish: Wish }

fn Payment.is_rejected(self) -> Bool { @text != desk.paying(@amount) }

fn Payment.after(self, wish: Wish) -> Payment? {
  match wish {
    :drop => none
    :mend => Payment { amount: @amount, text: desk.paying(@amount) }
    :botch => Payment { amount: @amount, text: "{@text}?" }
  }
}

test "a correction reaches only the line that its branch meant" (letters: [Letter; 8]) {
  set_time_limit(5m)
  with_server(() => {
    ann = new_clerk("ann")
    var now = List.filled_by(12, at => Payment { amount: at + 1, text: "payment {at + 1}" })
    var path = new_batch(ann, now.map(payment => payment.text).join("\n"))
    var sheets: List<List<Payment>> = [now]  // The newest comes first.

    for letter in letters {
      age = min(letter.age, sheets.size - 1)
      meant = sheets[age][letter.number - 1]
      if not meant.is_rejected() { continue }
      wanted = meant.after(letter.wish)

      // The clerk confirms the number only if it's from the newest sheet.
      query: Str = if age == 0 { "?numbers_confirmed=true" } else { "" }
      reply = correct(ann, path, "{letter.number},{wanted?.text else "drop"}", query)
      if reply.status() != 201 {
        expect age > 0 and status_of(ann, path) == "rejected"
        continue
      }

      now = now.filter_map(payment => if payment.amount == meant.amount { wanted } else { payment })
      expect line_texts(reply) == now.map(payment => payment.text)
      path = path_of(reply)
      sheets.insert(0, now)
    }
  })
}
