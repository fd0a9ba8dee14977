// How a corrected batch differs from the first file.
must only panic explicitly

import json { Json }
import ./account_number
import ./correction { Traced }
import ./transfer { Fields }

// `number` and `now` are none if the line was dropped.
pub data Change is Json {
  first_number: Int,
  was: Text,
  number: Int?,
  now: Text?,
  digit_written_in: Bool,
}

// No change has `digit_written_in` yet. Call `mark_written_in` for each earlier batch, including
// the first. They're taken one at a time, as there can be ten large ones.
pub fn between(first: [Traced], current: [Traced]) -> List<Change> {
  // Every line that's gone or different has a change, and each change is true.
  claim every was in first {
    if every line in current { line.first_number != was.first_number } {
      any change in result {
        is_of(change, was) and change.number is none and change.now is none
      }
    }
  }

  claim if correction.is_in_order(current) {
    every was in first {
      every line in current {
        if line.first_number == was.first_number and line.text != was.text {
          any change in result { is_of(change, was) and is_now(change, line) }
        }
      }
    }
  }

  claim every change in result {
    not change.digit_written_in
      and any was in first { is_of(change, was) }
      and if change.now is none {
        change.number is none and every line in current { line.first_number != change.first_number }
      } else {
        change.now != change.was and any line in current { is_now(change, line) }
      }
  }

  places = places_in(current)
  var changes = List<Change>()
  for was in first {
    var change = Change {
      first_number: was.first_number,
      was: was.text,
      number: none,
      now: none,
      digit_written_in: false,
    }

    if places.get(was.first_number) is some(at) {
      if current[at].text == was.text { continue }
      change.number = current[at].number
      change.now = current[at].text
    }

    changes.push(change)
  }

  changes
}

pub fn mark_written_in(edit changes: List<Change>, earlier: [Traced]) {
  claim changes.size == (old changes).size
  claim every at, was in old changes {
    changes[at] == Change { ..was, digit_written_in: changes[at].digit_written_in }
  }

  // It doesn't matter which line or field had the wrong account, or which has the valid one.
  claim every at, was in old changes {
    changes[at].digit_written_in
      == (was.digit_written_in
        or (was.now is some(now)
          and any account in accounts_of(now) { is_patched(account, earlier) }))
  }

  stems = stems_given_digits(earlier)
  for edit change in changes {
    if change.now is some(now)
        and transfer.split(now) is some(Fields { from, to, .. })
        and (is_written_in(from, stems) or is_written_in(to, stems)) {
      change.digit_written_in = true
    }
  }
}

// Maps each line's number in the first file to its index.
fn places_in(lines: [Traced]) -> Map<Int, Int> {
  claim every line in lines { result.has(line.first_number) }
  claim every number, at in result { 0 <= at < lines.size and lines[at].first_number == number }

  var places = Map<Int, Int>()
  for at, line in lines { places[line.first_number] = at }
  places
}

// Returns the first eight digits of each account that was given an expected digit.
fn stems_given_digits(lines: [Traced]) -> Set<List<u8>> {
  claim every stem: List<u8> {
    result.has(stem) == any line in lines {
      any account in accounts_of(line.text) { is_stem_of_wrong(stem, account) }
    }
  }

  var stems = Set<List<u8>>()
  for line in lines {
    Fields { from, to, .. } = transfer.split(line.text) else continue
    if account_number.check(from) is :wrong_check_digit(_) { stems.add(from.bytes[..8]) }
    if account_number.check(to) is :wrong_check_digit(_) { stems.add(to.bytes[..8]) }
  }

  stems
}

// The expected digit is the only one that makes a stem valid.
fn is_written_in(account: [u8], stems: Set<List<u8>>) -> Bool {
  account_number.check(account) is :valid and stems.has(account[..8])
}

// ## Terms for the claims

spec fn is_of(change: Change, was: Traced) -> Bool {
  change.first_number == was.first_number and change.was == was.text
}

spec fn is_now(change: Change, line: Traced) -> Bool {
  change.first_number == line.first_number
    and change.number == line.number
    and change.now == line.text
}

spec fn accounts_of(line: [u8]) -> [[u8]] {
  [from, to, _] = line.parts(',') else return []
  [from, to]
}

spec fn is_stem_of_wrong(stem: [u8], account: [u8]) -> Bool {
  account_number.is_nine_digits(account)
    and not account_number.is_valid(account)
    and account_number.remainder(account) != 10
    and account[..8] == stem
}

spec fn is_patched(account: [u8], earlier: [Traced]) -> Bool {
  any line in earlier {
    any wrong in accounts_of(line.text) { has_new_last_digit(wrong, account) }
  }
}

// This is the harm, with no mention of what was expected: a wrong account was made valid by
// changing just its last digit.
spec fn has_new_last_digit(earlier: [u8], now: [u8]) -> Bool {
  account_number.is_nine_digits(earlier)
    and account_number.is_valid(now)
    and now[..8] == earlier[..8]
    and now[8] != earlier[8]
}
