// How a corrected batch differs from the first file.
must only panic explicitly

import json { Json }
import ./account_number
import ./correction { Traced }

// `number` and `now` are none if the line was dropped.
pub data Change is Json {
  first_number: Int,
  was: Text,
  number: Int?,
  now: Text?,
  digit_written_in: Bool,
}

// No change has `digit_written_in` yet. Call `mark_written_in` for each earlier batch, including
// the first. They're taken one at a time, as there can be ten large ones.
pub fn between(first: [Traced], current: [Traced]) -> List<Change> {
  places = places_in(current)
  var changes = List<Change>()
  for was in first {
    var change = Change {
      first_number: was.first_number,
      was: was.text,
      number: none,
      now: none,
      digit_written_in: false,
    }

    if places.get(was.first_number) is some(at) {
      if current[at].text == was.text { continue }
      change.number = current[at].number
      change.now = current[at].text
    }

    changes.push(change)
  }

  changes
}

pub fn mark_written_in(edit changes: List<Change>, earlier: [Traced]) {
  places = places_in(earlier)
  for edit change in changes {
    if change.now is some(now)
        and places.get(change.first_number) is some(at)
        and has_digit_written_in(earlier[at].text, now) {
      change.digit_written_in = true
    }
  }
}

// Maps each line's number in the first file to its index.
fn places_in(lines: [Traced]) -> Map<Int, Int> {
  var places = Map<Int, Int>()
  for at, line in lines { places[line.first_number] = at }
  places
}

fn has_digit_written_in(earlier: Str, now: Str) -> Bool {
  (earlier_from, earlier_to) = accounts(earlier) else return false
  (from, to) = accounts(now) else return false
  is_written_in(earlier_from, from) or is_written_in(earlier_to, to)
}

fn accounts(line: Str) -> (Str, Str)? {
  (from, rest) = line.cut(',')
  (to, amount) = (try rest).cut(',')
  if (try amount).has(',') { none } else { (from, to) }
}

fn is_written_in(earlier: [u8], now: [u8]) -> Bool {
  account_number.check(earlier) is :wrong_check_digit(expected)
    and now.size == 9
    and now[..8] == earlier[..8]
    and now[8] == '0' + expected
}
