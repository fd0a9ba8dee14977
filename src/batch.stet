// A stored batch, without its lines, and when it can be signed off or corrected.
import json { Json }
import sql { Row }
import server/row_ids { Id }
import ./access { Batches }
import ./names { Names }

// A batch is accepted if all of its lines are, and ready once a second clerk has signed it off. A
// rejected one is replaced once it has been corrected.
pub type Status = rejected | replaced | accepted | ready
pub Status is Json
pub Status is Row

pub data Batch is Json, Row {
  id: Id<Batches>,
  status: Status,  // The database works this out from the other columns.
  file_name: Text,
  uploaded_by: Text,
  uploaded_at: Moment,
  line_count: Int,
  rejected_count: Int,
  signed_off_by: Text?,
  signed_off_at: Moment?,
  replaces: Id<Batches>?,
  replaced_by: Id<Batches>?,
}

pub type Refusal = has_rejected_lines | already_ready | own_batch

// `earlier` has the batches that led to this one.
pub fn Batch.sign_off_refusal(self, earlier: [Batch], signer: Names) -> Refusal? {
  claim (result is none)
    == (@status is :accepted
      and not signer.has(@uploaded_by)
      and every batch in earlier { not signer.has(batch.uploaded_by) })

  is_own = signer.has(@uploaded_by) or earlier.any(batch => signer.has(batch.uploaded_by))
  match @status {
    :rejected | :replaced => :has_rejected_lines
    :ready => :already_ready
    :accepted => if is_own { :own_batch } else { none }
  }
}

pub const max_corrections = 10

pub type Uncorrectable = not_rejected | already_replaced | too_many_corrections

// Each correction on the way to this batch left one in `earlier`.
pub fn Batch.correction_refusal(self, earlier: [Batch]) -> Uncorrectable? {
  claim (result is none) == (@status is :rejected and earlier.size < 10)

  match @status {
    :accepted | :ready => :not_rejected
    :replaced => :already_replaced
    :rejected => if earlier.size >= max_corrections { :too_many_corrections } else { none }
  }
}
