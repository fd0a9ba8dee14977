// A stored batch, without its lines.
import json { Json }
import sql { Row }
import server/row_ids { Id }
import ./access { Batches }

pub data Batch is Json, Row {
  id: Id<Batches>,
  file_name: Text,
  uploaded_by: Text,
  uploaded_at: Moment,
  line_count: Int,
  rejected_count: Int,
}
