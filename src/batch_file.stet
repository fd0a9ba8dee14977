// Reads an uploaded file into lines, each with its verdict.
must only panic explicitly

import json { Json }
import ./transfer { Problem, Verdict }

pub const max_lines = 100_000

// Room for that many lines, at 40 bytes each. It limits both an upload, including the form around
// its file, and a corrected batch's text. They're meant to agree, so that a correction has room for
// whatever was uploaded, but can't grow a batch past the size that the routes are built for.
pub const max_bytes = 4 << 20

// `text` is the only place where an account number is kept, so none is ever rebuilt from its parts.
pub data Line is Json { number: Int, text: Text, verdict: Verdict, problems: List<Problem> }

pub type Unreadable = empty | not_text | too_many_lines

pub fn read(file: [u8]) -> List<Line> {
  claim succeeds
    == (file.utf8() is some(text) and not file.has(0) and 1 <= text.lines().size <= 100_000)
  claim if succeeds {
    file.utf8() is some(text) and are_judged(result, text.lines())
  }

  judge(split(file))
}

// Returns the text of each line, from an upload or a correction.
pub fn split(file: [u8]) -> List<Str> {
  // Such bytes can't be stored or shown as they are, and replacing them could alter a number.
  text = file.utf8() else fail Unreadable.not_text
  if file.has(0) { fail Unreadable.not_text }

  uploaded = text.lines()
  if uploaded.is_empty() { fail Unreadable.empty }
  if uploaded.size > max_lines { fail Unreadable.too_many_lines }
  uploaded
}

pub fn judge(uploaded: [Str]) -> List<Line> {
  claim are_judged(result, uploaded)

  var lines = List<Line>()
  for index, line in uploaded {
    problems = transfer.problems(line)
    lines.push(Line {
      number: index + 1,
      text: line,
      verdict: transfer.verdict(problems),
      problems,
    })
  }

  lines
}

// Every line is there, in order and unchanged, with its own verdict and problems.
pub spec fn are_judged(lines: [Line], uploaded: [Str]) -> Bool {
  lines.size == uploaded.size and every index, line in lines {
    line.number == index + 1
      and line.text == uploaded[index]
      and line.verdict == transfer.verdict_of(uploaded[index])
      and line.problems == transfer.problems_of(uploaded[index])
  }
}
