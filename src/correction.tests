const good: Str = "123456782,000000012,5.00"

// Returns these as the lines of a first upload.
fn batch_of(texts: [Str]) -> List<Traced> {
  List.filled_by(texts.size, at => Traced {
    number: at + 1,
    first_number: at + 1,
    text: texts[at],
    verdict: transfer.verdict(transfer.problems(texts[at])),
  })
}

fn corrected(texts: [Str], file: [Str]) -> List<Text> {
  apply(batch_of(texts), file).map(draft => draft.text)
}

test "named lines are replaced or dropped, in any order, and the rest stay" {
  expect apply(batch_of(["a", good, "b", "c"]), ["3,new", "1,drop"]) == [
    Draft { first_number: 2, text: good },
    Draft { first_number: 3, text: "new" },
    Draft { first_number: 4, text: "c" },
  ]
}

test "a line goes by its number in this batch, and keeps its number from the first file" {
  lines = [Traced { number: 1, first_number: 7, text: "a", verdict: :malformed }]
  expect apply(lines, ["1,b"]) == [Draft { first_number: 7, text: "b" }]
  expect apply(lines, ["7,b"]) fails :bad_correction(1)
}

test "all that follows the first comma is the new text" {
  text = each("", " {good} ", "DROP", "drop ", " drop", "drop,", "1,drop", "a\r", "\u{feff}{good}")
  expect corrected(["a"], ["1,{text}"]) == [text]
}

test "a line that's in the wrong form, or names no rejected line, is refused by its position" {
  entry = each(
    "",
    "3",
    ",drop",
    "03,drop",
    "+3,drop",
    "-3,drop",
    " 3,drop",
    "3 ,drop",
    "3.0,drop",
    "３,drop",
    "0,drop",
    "2,drop",
    "2,{good}",
    "4,drop",
    "18446744073709551619,drop",
  )
  expect corrected(["a", good, "b"], ["1,drop", entry, "nor is this one"]) fails :bad_correction(2)
}

test "a number can't be repeated, even to say the same thing" {
  (first, second) = (each("drop", "a", "new"), each("drop", "a", "new"))
  expect corrected(["a", "b"], ["1,{first}", "2,c", "1,{second}"]) fails :bad_correction(3)
}

expect corrected(["a", "b"], ["2,drop", "1,drop"]) fails :nothing_left
expect corrected(["a"], ["1,drop", "2,drop"]) fails :bad_correction(2)

test "the new text can have 4 MiB, with a byte for each line's ending" {
  // The last line has two bytes to its one character.
  (kept, dropped) = ("a".repeat(4_194_304 - 4), "a line that doesn't count")
  expect corrected([kept, dropped, "b"], ["2,drop", "3,é"]).size == 2
  expect corrected([kept, dropped, "b"], ["2,drop", "3,é."]) fails :too_large
  expect corrected([kept, dropped, "b"], ["3,é.", "4,drop"]) fails :bad_correction(2)
}
