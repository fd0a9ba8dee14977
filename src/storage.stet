// Stores a batch along with its lines, and reads those back.
import json { Json }
import sql { Row }
import server/db { Tx }
import server/row
import server/row_ids { Id }
import ./access { Batches, Clerk, Lines }
import ./batch { Batch }
import ./batch_file { Line }
import ./names
import ./transfer { Problem, Verdict }

// A batch with its lines, as a reply shows it.
pub data Report is Json { batch: Batch, lines: List<Line> }
pub Report is row_ids.Searchable { skip lines }  // They last as long as their batch.

data StoredLine is Row {
  batch_id: Id<Batches>,
  number: Int,
  first_number: Int?,  // It's none in a first upload.
  text: Text,
  verdict: Verdict,
  problems: json.AsText<List<Problem>>,
}

fn StoredLine.of(batch_id: Id<Batches>, line: Line, first_number: Int?) -> StoredLine {
  Line { number, text, verdict, problems } = line
  StoredLine { batch_id, number, first_number, text, verdict, problems: json.AsText(problems) }
}

fn StoredLine.line(self) -> Line {
  claim result.number == @number and result.text == @text
  claim result.verdict == @verdict and result.problems == @problems.value

  Line { number: @number, text: @text, verdict: @verdict, problems: @problems.value }
}

// Where a corrected batch came from. For each of its lines, `first_numbers` has the number that it
// had in the first file.
pub data Origin { replaces: Id<Batches>, first_numbers: List<Int> }

// Stores a whole batch, and marks the one that it came from, if any, as replaced.
pub fn add_batch(
  edit tx: Tx,
  clerk: Clerk,
  file_name: Str,
  take lines: List<Line>,
  origin: Origin?,
) -> Report {
  require if origin is some(from) { from.first_numbers.size == lines.size }

  // The report has the lines that were given, and those are what's sent to the database.
  claim if succeeds { result.lines == old lines }
  claim if succeeds {
    any Tx.insert_all<Lines, sql.Everyone, StoredLine>(_, _, items, _) returned _ {
      items.map(stored => stored.line()) == result.lines
        and every stored in items { stored.batch_id == result.batch.id }
    }
  }

  claim before Tx.insert_all<Lines, sql.Everyone, StoredLine>(_, _, items, _) {
    if origin is some(from) {
      items.size == from.first_numbers.size
        and every at, stored in items { stored.first_number == from.first_numbers[at] }
    }
  }

  rejected_count = lines.count(line => line.verdict is not :accepted)
  uploader = names.of(edit tx, clerk).present
  added = row.required(tx.execute_one<Batch>("""
    insert into {access.batches(clerk)} (file_name, uploaded_by, line_count, rejected_count, replaces)
    values ({file_name}, {uploader}, {lines.size}, {rejected_count}, {origin?.replaces})
    returning *
    """))

  rows = List.filled_by(lines.size, at => {
    first_number: Int? = if origin is some(from) { from.first_numbers[at] } else { none }
    StoredLine.of(added.id, lines[at], first_number)
  })

  _ = tx.insert_all(access.lines(clerk), rows)

  if origin is some(from) {
    tx.must_change(
      "update {access.batches(clerk)} set replaced_by = {added.id} where id = {from.replaces}"
    )
  }

  Report { batch: added, lines }
}

pub fn read_lines(edit tx: Tx, rows: sql.Rows<Lines>, of: Batch) -> List<Line> {
  claim if succeeds {
    last Tx.all<StoredLine>(_, _) returned found and result == found.map(stored => stored.line())
  }

  tx.all<StoredLine>("select * from {rows} where batch_id = {of.id} order by number")
    .map(stored => stored.line())
}
