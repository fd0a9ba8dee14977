// Applies a branch's corrections to the lines of a rejected batch.
must only panic explicitly

import sql { Row }
import ./batch_file
import ./transfer { Verdict }

// A stored line, with the number that it had in the first file. Its own moves up as others are
// dropped.
pub data Traced is Row { number: Int, first_number: Int, text: Text, verdict: Verdict }

// A line of the new batch, which has yet to be numbered and judged.
pub data Draft { first_number: Int, text: Text }

// A position is a line's number in the file of corrections.
pub type Refusal = bad_correction(position: Int) | nothing_left | too_large

// `lines` is the whole batch, in order, and `file` is the lines of the correction.
pub fn apply(lines: [Traced], file: [Str]) -> List<Draft> {
  // Each line gets just what the file asks for.
  claim if succeeds {
    any read_fixes(read, sent) returned fixes {
      read == lines and sent == file and result == fixed(lines, fixes)
    }
  }

  // The file is refused at its first line that's at fault, and only if there is one.
  claim (fails Refusal.bad_correction(_))
    == any index in 0..file.size { not is_sound(lines, file, index) }
  claim if fails Refusal.bad_correction(position) { is_first_fault(lines, file, position) }

  // An accepted line is never altered or dropped, and no line is made up, repeated or moved.
  claim if succeeds {
    every line in lines {
      if line.verdict is :accepted {
        any draft in result {
          draft.first_number == line.first_number and draft.text == line.text
        }
      }
    }
  }

  claim if succeeds {
    every draft in result {
      any line in lines { line.first_number == draft.first_number }
    }
  }

  claim if succeeds and is_in_order(lines) {
    every a in 0..result.size {
      every b in 0..a { result[b].first_number < result[a].first_number }
    }
  }

  claim if succeeds { 1 <= result.sum(draft => draft.text.size + 1) <= 4_194_304 }

  fixes = read_fixes(lines, file)

  var drafts = List<Draft>(), bytes = 0
  for at, line in lines {
    invariant drafts == fixed(lines[..at], fixes)

    text = match fixes[at] {
      :keep => line.text[..]
      :drop => continue
      :rewrite(new) => new[..]
    }

    if text.size + 1 > batch_file.max_bytes - bytes { fail Refusal.too_large }
    bytes += text.size + 1
    drafts.push(Draft { first_number: line.first_number, text })
  }

  if drafts.is_empty() { fail Refusal.nothing_left }
  drafts
}

// Returns the position in the file of the first number that a different rejected line had in
// `earlier`, which is the whole of a batch that led to this one.
pub fn find_number_reused_from(lines: [Traced], file: [Str], earlier: [Traced]) -> Int? {
  // If there's none, a file that was written from that batch's sheet reaches the lines it meant.
  claim if result is none {
    every at, meant in earlier {
      if meant.verdict is not :accepted and any entry in file { has_number(entry, at + 1) } {
        at >= lines.size or lines[at].first_number == meant.first_number
      }
    }
  }

  index = try file.find_where(
    entry => parse(entry) is some((number, _))
      and lines.get(number - 1) is some(line)
      and earlier.get(number - 1) is some(was)
      and was.verdict is not :accepted
      and was.first_number != line.first_number
  )
  index + 1
}

type Fix = keep | drop | rewrite(Text)

// Returns what's to be done with each of the batch's lines.
fn read_fixes(lines: [Traced], file: [Str]) -> List<Fix> {
  claim if succeeds { result.size == lines.size }
  claim succeeds == every index in 0..file.size { is_sound(lines, file, index) }
  claim if fails Refusal.bad_correction(position) { is_first_fault(lines, file, position) }

  claim if succeeds {
    every entry in file {
      parse(entry) is some((number, fix)) and result.get(number - 1) == fix
    }
  }

  claim if succeeds {
    every at, fix in result {
      fix is :keep
        or (lines[at].verdict is not :accepted
          and any entry in file { parse(entry) == (at + 1, fix) })
    }
  }

  var fixes = List.filled(lines.size, Fix.keep)
  for index, entry in file {
    invariant every at, fix in fixes {
      fix is :keep or any above in 0..index { parse(file[above]) == (at + 1, fix) }
    }

    bad = Refusal.bad_correction(index + 1)
    (number, fix) = parse(entry) else fail bad
    line = lines.get(number - 1) else fail bad
    if line.verdict is :accepted or fixes[number - 1] is not :keep { fail bad }
    fixes[number - 1] = fix
  }

  fixes
}

// Reads `3,drop`, or `3,` and then that line's new text.
fn parse(entry: Str) -> (Int, Fix)? {
  (digits, rest) = entry.cut(',')
  text = try rest
  if digits.starts_with("0") { return none }
  number = try digits.bytes.parse_digits(10)
  (number, if text == "drop" { :drop } else { :rewrite(text) })
}

// ## Terms for the claims

pub spec fn is_in_order(lines: [Traced]) -> Bool {
  every a in 0..lines.size {
    every b in 0..a { lines[b].first_number < lines[a].first_number }
  }
}

spec fn has_number(entry: Str, number: Int) -> Bool {
  parse(entry) is some((named, _)) and named == number
}

// The file's line names a rejected line, which none above it does.
spec fn is_sound(lines: [Traced], file: [Str], index: Int) -> Bool {
  file.get(index) is some(entry)
    and parse(entry) is some((number, _))
    and lines.get(number - 1) is some(line)
    and line.verdict is not :accepted
    and every above in 0..index {
      not (parse(file[above]) is some((other, _)) and other == number)
    }
}

spec fn is_first_fault(lines: [Traced], file: [Str], position: Int) -> Bool {
  1 <= position <= file.size
    and not is_sound(lines, file, position - 1)
    and every index in 0..position - 1 { is_sound(lines, file, index) }
}

spec fn fixed(lines: [Traced], fixes: [Fix]) -> [Draft] {
  line = lines.last() else return []
  above = fixed(lines[..lines.size - 1], fixes)
  match fixes.get(lines.size - 1) else :keep {
    :keep => above + [Draft { first_number: line.first_number, text: line.text }]
    :drop => above
    :rewrite(text) => above + [Draft { first_number: line.first_number, text }]
  }
}
