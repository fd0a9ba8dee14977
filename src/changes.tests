fn line(number: Int, first_number: Int, text: Str) -> Traced {
  Traced { number, first_number, text, verdict: :malformed }
}

test "a line that's different or gone has a change, and one that has only moved doesn't" {
  first = [line(1, 1, "a"), line(2, 2, "a"), line(3, 3, "b"), line(4, 4, "c")]
  expect between(first, first).is_empty()
  expect between(first, [line(1, 2, "a"), line(2, 3, "")]) == [
    Change { first_number: 1, was: "a", number: none, now: none, digit_written_in: false },
    Change { first_number: 3, was: "b", number: 2, now: "", digit_written_in: false },
    Change { first_number: 4, was: "c", number: none, now: none, digit_written_in: false },
  ]
}

fn has_digit_written_in(earlier: Str, now: Str) -> Bool {
  first = [line(1, 1, earlier)]
  var changes = between(first, [line(1, 1, now)])
  mark_written_in(edit changes, first)
  changes[0].digit_written_in
}

// The digit that's expected of 213456782 is 3, and 000000050 has a remainder of ten.
test "an account is written in if it's the earlier one with the expected digit" {
  (earlier, now) = each(
    ("213456782,000000012,9.50", "213456783,000000012,9.50"),
    ("000000012,213456782,9.50", "000000012,213456783,9.50"),
    ("213456782,000000012,9.50", "000000012,213456783,9.50"),
    ("000000012,213456782,9.50", "213456783,000000012,9.50"),
    ("213456782,12,nine", "213456783,000000024,9.00"),
    ("213456782,000000012,9.50", "213456783,12,nine"),
    ("000000001,000000012,9.50", "000000000,000000012,9.50"),
  )
  expect has_digit_written_in(earlier, now)
}

test "no other account is written in" {
  (earlier, now) = each(
    ("213456782,000000012,9.50", "123456782,000000012,9.50"),
    ("213456782,000000012,9.50", "213456784,000000012,9.50"),
    ("213456782,000000012,9.50", "2134567830,000000012,9.50"),
    ("213456782,000000012,9.50", "213456783,000000012"),
    ("213456782,000000012,9,50", "213456783,000000012,9.50"),
    ("213456783,000000012,nine", "213456783,000000012,9.00"),
    ("21345678,000000012,9.50", "213456783,000000012,9.50"),
    ("000000051,000000012,9.50", "000000050,000000012,9.50"),
    ("000000051,000000012,9.50", "00000005:,000000012,9.50"),
  )
  expect not has_digit_written_in(earlier, now)
}

test "any line of any earlier batch counts, and a dropped line is never marked" {
  (wrong, written) = ("213456782,000000012,9.50", "213456783,000000012,9.50")
  first = [line(1, 1, "a"), line(2, 2, "b"), line(3, 3, "c")]
  var changes = between(first, [line(1, 2, written), line(2, 3, "d")])
  mark_written_in(edit changes, [line(1, 2, "b"), line(2, 3, wrong)])
  mark_written_in(edit changes, first)
  expect changes.map(change => change.digit_written_in) == [false, true, false]
}
