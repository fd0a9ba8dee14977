// Reads what led to a batch. None of that can change, so these take no locks.
import server/db { Tx }
import server/row
import ./access { Clerk }
import ./batch { Batch }
import ./changes { Change }
import ./correction { Traced }

// Returns the batches that led to this one, from the one that it replaces back to the first upload.
pub fn earlier_batches(edit tx: Tx, clerk: Clerk, of: Batch) -> List<Batch> {
  claim if succeeds { reaches_first_upload(of, result) }

  var earlier = List<Batch>(), next = of.replaces
  while next is some(id) {
    invariant next == (earlier.last() else of).replaces
    invariant every at in 0..earlier.size - 1 { earlier[at].replaces is not none }

    found = row.required(tx.find<Batch>(access.batches(clerk), id))
    next = found.replaces
    earlier.push(found)
  }

  earlier
}

// Each batch replaces another, apart from the last.
pub spec fn reaches_first_upload(of: Batch, earlier: [Batch]) -> Bool {
  (of.replaces is none) == (earlier.size == 0)
    and every at, batch in earlier { (batch.replaces is none) == (at == earlier.size - 1) }
}

pub fn traced_lines(edit tx: Tx, clerk: Clerk, of: Batch) -> List<Traced> {
  tx.all<Traced>("""
    select number, coalesce(first_number, number) as first_number, text, verdict
    from {access.lines(clerk)} where batch_id = {of.id} order by number
    """)
}

// `earlier` is what `earlier_batches` returned for this batch.
pub fn read_changes(edit tx: Tx, clerk: Clerk, of: Batch, earlier: [Batch]) -> List<Change> {
  // No earlier batch is left out of the search for digits.
  claim if succeeds { changes.mark_written_in.calls.size == earlier.size }

  first_batch = earlier.last() else return []
  first = traced_lines(edit tx, clerk, first_batch)
  var found = changes.between(first, traced_lines(edit tx, clerk, of))

  changes.mark_written_in(edit found, first)
  for batch in earlier[..earlier.size - 1] {
    changes.mark_written_in(edit found, traced_lines(edit tx, clerk, batch))
  }

  found
}

// Returns the position in a file of corrections to these lines of the first number that a different
// rejected line had in any of the earlier batches.
pub fn find_number_to_confirm(
  edit tx: Tx,
  clerk: Clerk,
  lines: [Traced],
  file: [Str],
  earlier: [Batch],
) -> Int? {
  var positions = List<Int>()
  for batch in earlier {
    // No line has been dropped since, so each still has the number that it had.
    if batch.line_count == lines.size { continue }

    found = correction.find_number_reused_from(lines, file, traced_lines(edit tx, clerk, batch))
    if found is some(position) { positions.push(position) }
  }

  positions.min()
}
