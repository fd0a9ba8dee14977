// Applies a branch's corrections to the lines of a rejected batch.
must only panic explicitly

import sql { Row }
import ./transfer { Verdict }

// A stored line, with the number that it had in the first file. Its own moves up as others are
// dropped.
pub data Traced is Row { number: Int, first_number: Int, text: Text, verdict: Verdict }

// A line of the new batch, which has yet to be numbered and judged.
pub data Draft { first_number: Int, text: Text }

// A position is a line's number in the file of corrections.
pub type Refusal = bad_correction(position: Int) | nothing_left | too_large

pub const max_text_bytes = 4 << 20

// `lines` is the whole batch, in order, and `file` is the lines of the correction.
pub fn apply(lines: [Traced], file: [Str]) -> List<Draft> {
  fixes = read_fixes(lines, file)

  var drafts = List<Draft>(), bytes = 0
  for at, line in lines {
    text = match fixes[at] {
      :keep => line.text[..]
      :drop => continue
      :rewrite(new) => new[..]
    }

    if text.size + 1 > max_text_bytes - bytes { fail Refusal.too_large }
    bytes += text.size + 1
    drafts.push(Draft { first_number: line.first_number, text })
  }

  if drafts.is_empty() { fail Refusal.nothing_left }
  drafts
}

type Fix = keep | drop | rewrite(Text)

// Returns what's to be done with each of the batch's lines.
fn read_fixes(lines: [Traced], file: [Str]) -> List<Fix> {
  claim if succeeds { result.size == lines.size }

  var fixes = List.filled(lines.size, Fix.keep)
  for index, entry in file {
    bad = Refusal.bad_correction(index + 1)
    (number, fix) = parse(entry) else fail bad
    line = lines.get(number - 1) else fail bad
    if line.verdict is :accepted or fixes[number - 1] is not :keep { fail bad }
    fixes[number - 1] = fix
  }

  fixes
}

// Reads `3,drop`, or `3,` and then that line's new text.
fn parse(entry: Str) -> (Int, Fix)? {
  (digits, rest) = entry.cut(',')
  text = try rest
  if digits.starts_with("0") { return none }
  number = try digits.bytes.parse_digits(10)
  (number, if text == "drop" { :drop } else { :rewrite(text) })
}
