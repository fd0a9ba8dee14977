// Compares the server with a slow, plain model, over generated files and rounds of corrections. The
// model keeps every text that each line has had, and uses none of the server's code.
import json { Json }
import keys
import server/scenarios { TestClient }
import ./desk { is_refused, new_clerk, path_of, sign_off, with_server }

with scenarios
with Keys, keys.KeyChecks = desk.server_keys()

// ## What's generated

// There are few, so that a line often gets an account that it had, or the digit that was expected.
table Account | text: Str   | is_valid: Bool | with_expected_digit: Str {
  written_in  | "213456783" | true           | ""
  swapped     | "213456782" | false          | "213456783"
  meant       | "123456782" | true           | ""
  mistyped    | "123456789" | false          | "123456782"
  short       | "21345678"  | false          | ""
}

type Wording = transfer(from: Account, to: Account, has_amount: Bool) | junk
type File = List<Wording> where 1 <= it.size <= 5

type Edit = rewrite(Wording) | drop | leave
type Who = ann | bo | cy

// Its edits go to the lines that are rejected at the time, in order.
data Round { by: Who, edits: [Edit; 5], is_reversed: Bool }
type Rounds = List<Round> where it.size <= 4

fn Wording.text(self) -> Text {
  :transfer(from, to, has_amount) = self else return "junk"
  "{from.text},{to.text},{if has_amount { "5.00" } else { "five" }}"
}

// ## The model

fn Wording.is_accepted(self) -> Bool {
  self is :transfer(from, to, true) and from.is_valid and to.is_valid
}

fn Wording.accounts(self) -> List<Account> {
  if self is :transfer(from, to, _) { [from, to] } else { [] }
}

fn Wording.has_digit_expected_of(self, earlier: Wording) -> Bool {
  @accounts().any(now => earlier.accounts().any(was => now.text == was.with_expected_digit))
}

// A line of the first file. `now` is none once it has been dropped.
data Life { first: Wording, earlier: List<Wording>, now: Wording? }

data Entry is Json {
  first_number: Int,
  was: Text,
  number: Int?,
  now: Text?,
  digit_written_in: Bool,
}

fn entries(lives: [Life]) -> List<Entry> {
  var found = List<Entry>()
  for at, life in lives {
    if life.now == life.first { continue }
    found.push(Entry {
      first_number: at + 1,
      was: life.first.text(),
      number: life.now.map(_ => lives[..at].count(above => above.now is not none) + 1),
      now: life.now.map(now => now.text()),
      digit_written_in: life.now is some(now)
        and lives.any(other => other.earlier.any(was => now.has_digit_expected_of(was))),
    })
  }

  found
}

// Makes the edits, and returns the lines of the file that asks for them.
fn make_edits(edit lives: List<Life>, edits: [Edit]) -> List<Text> {
  var file = List<Text>(), number = 0, used = 0
  for edit life in lives {
    now = copy life.now else continue
    number += 1
    life.earlier.push(now)
    if now.is_accepted() { continue }

    match edits[used] {
      :leave => {}
      :drop => {
        file.push("{number},drop")
        life.now = none
      }
      :rewrite(new) => {
        file.push("{number},{new.text()}")
        life.now = new
      }
    }

    used += 1
  }

  file
}

// Returns the place in the first file of the line that has this number.
fn holder(lives: [Life], number: Int) -> Int? {
  places = List.filled_by(lives.size, at => at).filter(at => lives[at].now is not none)
  places.get(number - 1)
}

// Says whether the entry's number was that of a different rejected line in any of these batches.
fn is_in_doubt(entry: Str, lives: [Life], batches: [(Text, List<Life>)]) -> Bool {
  number = entry.cut(',').0.to_int() else panic("the model wrote this")
  batches.any(
    ((_, then)) => holder(then, number) is some(at)
      and at != holder(lives, number)
      and then[at].now?.is_accepted() == false
  )
}

// ## The comparison

fn expect_shown(client: TestClient, path: Str, lives: [Life]) {
  (shown, lines) = (client.get(path), lives.filter_map(life => life.now))
  expect shown.int_at("lines.size") == lines.size
  for at, line in lines {
    expect shown.int_at("lines.{at}.number") == at + 1
    expect shown.text_at("lines.{at}.text") == line.text()
    expect (shown.text_at("lines.{at}.verdict") == "accepted") == line.is_accepted()
  }

  expect client.get("{path}/changes").json_at("changes") == json.encode(entries(lives))
}

test "batches, changes and sign-offs agree with a plain model" (file: File, rounds: Rounds) {
  set_time_limit(5m)
  with_server(() => {
    (clerks, signer) = (Who.all.map(who => new_clerk(who.name)), new_clerk("di"))
    var lives = file.map(first => Life { first, earlier: [], now: first })
    var path = desk.new_batch(clerks[0], file.map(line => line.text()).join("\n"))
    var batches: List<(Text, List<Life>)> = [(path, lives)]
    var took_part = Set.of([Who.ann])

    // The last round mends whatever is left, so that there's something to sign off.
    mend = Edit.rewrite(:transfer(:written_in, :meant, true))
    for round in rounds + [Round { by: :bo, edits: [mend; 5], is_reversed: false }] {
      var next = copy lives
      var sent = make_edits(edit next, round.edits)
      if sent.is_empty() { continue }
      if round.is_reversed { sent.reverse() }

      var reply = desk.correct(clerks[Int(round.by)], path, sent.join("\n"))
      if next.all(life => life.now is none) {
        expect is_refused(reply, 400, "nothing_left")
        continue
      }

      if sent.find_where(entry => is_in_doubt(entry, lives, batches)) is some(index) {
        expect desk.position_to_confirm(reply) == index + 1
        reply =
          desk.correct(clerks[Int(round.by)], path, sent.join("\n"), "?numbers_confirmed=true")
      }

      path = path_of(reply)
      lives = next
      batches.push((path, lives))
      took_part.add(round.by)
    }

    for (shown, as_it_was) in batches { expect_shown(signer, shown, as_it_was) }

    for who in took_part {
      reply = sign_off(clerks[Int(who)], path, "?digits_confirmed=true")
      expect is_refused(reply, 403, "own_batch")
    }

    reply = sign_off(signer, path)
    if entries(lives).any(entry => entry.digit_written_in) {
      expect is_refused(reply, 409, "confirm_digits")
    } else {
      expect reply.status() == 200
    }
  })
}
