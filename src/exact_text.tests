// Follows uploaded lines through the server, to each place where they're kept or shown.
import csv
import json
import keys
import server/scenarios { Reply }
import server/test_db
import ./batch_file { Line }
import ./desk { good_line, new_clerk, with_server }

with scenarios
with Keys, keys.KeyChecks = desk.server_keys()

// ## Files to upload

type FirstEight = Int where 0 <= it <= 99_999_999
type Place = Int where 0 <= it <= 7

// Most of these are near misses, which are what a server might be tempted to correct.
type Account =
  | right(FirstEight)  // Its last digit is 0 if its remainder is ten.
  | swapped(FirstEight, Place)
  | last_digit_missing(FirstEight)
  | spaced(FirstEight)
  | other(Text)

type Draft = transfer(Account, Account) | odd_amount(Account, Account, Text) | other(Text)
type Drafts = List<Draft> where 1 <= it.size <= 12

fn with_check_digit(first_eight: FirstEight) -> Text {
  digits = first_eight.zero_pad(8)
  var sum = 0
  for at, byte in digits.bytes { sum += (9 - at) * Int(byte - '0') }
  "{digits}{sum % 11 % 10}"
}

fn Account.text(self) -> Text {
  match self {
    :right(first_eight) => with_check_digit(first_eight)
    :swapped(first_eight, at) => {
      var digits = copy with_check_digit(first_eight).bytes
      digits.swap(at, at + 1)
      digits.utf8_lossy()
    }
    :last_digit_missing(first_eight) => first_eight.zero_pad(8)
    :spaced(first_eight) => " {with_check_digit(first_eight)} "
    :other(text) => text
  }
}

fn Draft.text(self) -> Text {
  match self {
    :transfer(from, to) => "{from.text()},{to.text()},5.00"
    :odd_amount(from, to, amount) => "{from.text()},{to.text()},{amount}"
    :other(text) => text
  }
}

// ## What has to come back

// This follows NOTES.md, and doesn't use the `lines` that the server does.
fn texts_in(file: Str) -> List<Text> {
  var texts = List<Text>(), rest = file.trim_prefix("\u{feff}")
  while not rest.is_empty() {
    (text, after) = rest.cut('\n')
    texts.push(if after is none { text } else { text.trim_suffix("\r") })
    rest = after else ""
  }

  texts
}

// No other number that the server writes has as many as seven digits in a row.
fn expect_no_new_number(written: Str, file: Str) {
  for run in written.bytes.split_where(byte => not byte.is_digit()) {
    if run.size >= 7 { expect file.bytes.contains(run) }
  }
}

fn expect_shown(reply: Reply, file: Str, lines: [Line]) {
  expect reply.json_at("lines") == json.encode(lines)
  expect reply.int_at("batch.line_count") == lines.size
  expect reply.int_at("batch.rejected_count") == lines.count(line => not line.problems.is_empty())

  // An escape such as \u0001 has digits that aren't part of the number after it.
  for at, piece in reply.body.split_text(`\u`).list() {
    skipped = if at == 0 { 0 } else { piece.first_bytes(4).size }
    expect_no_new_number(piece[skipped..], file)
  }
}

fn expect_stored(file: Str, texts: [Text]) {
  stored = test_db.rows("select text from batch_line order by number")
  expect stored.filter_map(row => row[0]) == texts
  for row in test_db.rows("select * from batch join batch_line on batch_id = id") {
    for value in row { expect_no_new_number(value else "", file) }
  }
}

fn expect_in_sheet(reply: Reply, file: Str, rejected: [Line]) {
  rows = csv.rows(reply.body, ',')[1..]
  expect rows.size == rejected.size
  for at, line in rejected {
    [number, text, verdict, problems] = rows[at] else panic("a row has four cells")
    expect number == "{line.number}" and verdict == line.verdict.name
    expect csv.unescape_formula(text) == line.text

    // The only digits in the sentences are the expected ones, in order.
    expect problems.bytes.filter(byte => byte.is_digit()).map(byte => Int(byte - '0'))
      == line.problems.filter_map(problem => problem.expected_digit).map(digit => Int(digit))
  }

  expect_no_new_number(reply.body, file)
}

fn expect_kept_exactly(file: Str) {
  with_server(() => {
    ann = new_clerk("ann")
    uploaded = desk.upload(ann, file)
    texts = texts_in(file)
    if texts.is_empty() or file.has(0) {
      expect uploaded.status() == 400
      return
    }

    // `read` is proved to judge lines rightly, so it says what the verdicts should be.
    lines = batch_file.read(file)
    expect lines.map(line => line.text) == texts

    expect_shown(uploaded, file, lines)
    expect_shown(ann.get("/batches/1"), file, lines)
    expect_stored(file, texts)
    rejected = lines.filter(line => line.verdict is not :accepted)
    expect_in_sheet(ann.get("/batches/1/rejected.csv"), file, rejected)
    expect_no_new_number(ann.get("/batches").body, "")
  })
}

test "any file is stored, shown and downloaded as it was uploaded" (drafts: Drafts, is_crlf: Bool) {
  set_time_limit(5m)
  expect_kept_exactly(drafts.map(draft => draft.text()).join(if is_crlf { "\r\n" } else { "\n" }))
}

test "text that means something to a form, SQL, JSON or a spreadsheet is kept too" {
  texts = [
    "--",
    "\r",
    `content-disposition: form-data; name="file"`,
    "NULL",
    `\N`,
    `\.`,
    `\{"213456782",NULL}`,
    `\u0000`,
    "\u{1}213456782",
    "\u{feff}{good_line}",
    "e\u{301}\u{2028}\u{ffff}\u{1f4b6}",
    "'000000019",
    "000000019",
    "1e8",
    "=213456782+1,@a,-1",
    "\t213456782;\"\"",
  ]

  expect_kept_exactly(texts.join("\r\n") + each("", "\r", "\r\n"))
}

// The database is sent about a thousand lines at a time.
test "a long file's lines stay whole and in order" {
  set_time_limit(2m)
  drafts = List.filled_by(2_500, i => Draft.transfer(:right(i), :swapped(i * 7_919, i % 8)))
  expect_kept_exactly(drafts.map(draft => draft.text()).join("\n"))
}
