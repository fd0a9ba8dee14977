// Adds the routes for batches, and has the handlers of those that only read.
import error
import json { Json }
import server/db { Tx }
import server/http
import server/owned
import server/row_ids { Id }
import server/sheets
import server/verbs { Verbs }
import ./access { Batches, Clerk }
import ./batch { Batch, Status }
import ./batch_file
import ./changes { Change }
import ./correcting
import ./history
import ./rejects
import ./signing_off
import ./storage { Report }
import ./transfer { Verdict }
import ./uploading

pub fn add_routes(edit router: http.Router<Text>) {
  // These handle all of a batch's lines at once.
  router.with(http.Options { cpu: 3s }, whole_batch => {
    whole_batch.with(http.Options { max_body: batch_file.max_bytes }, group => {
      group.change("POST /batches", uploading.upload_batch)
      group.change("POST /batches/:id/corrections", correcting.correct_batch)
    })

    whole_batch.query("GET /batches/:id", show)
    whole_batch.query("GET /batches/:id/rejected.csv", download_rejected)
    whole_batch.query("GET /batches/:id/changes", show_changes)
    whole_batch.change("POST /batches/:id/sign-off", signing_off.sign_off_batch)
  })

  router.read("GET /batches", list)
}

data Filter is http.Query { status: Status? = none }

fn list(clerk: Clerk, filter: Filter, paging: owned.Wanted<100>) -> db.Page<Batch> {
  var rows = access.batches(clerk).read_only()
  if filter.status is some(status) { rows = rows.where("status = {status}") }
  db.page<Batch>(rows, "id desc", paging.page())
}

fn show(clerk: Clerk, edit tx: Tx, id: Id<Batches>) -> Report {
  claim if succeeds {
    last storage.read_lines(_, _, _) returned lines and result.lines == lines
  }

  found = error.found(tx.find<Batch>(access.batches(clerk), id))
  lines = storage.read_lines(edit tx, access.lines(clerk).read_only(), found)
  Report { batch: found, lines }
}

fn download_rejected(clerk: Clerk, edit tx: Tx, id: Id<Batches>) -> http.Response {
  claim before rejects.sheet(written) {
    last storage.read_lines(_, _, _) returned lines and written == lines
  }

  found = error.found(tx.find<Batch>(access.batches(clerk), id))
  rejected = access.lines(clerk).read_only().where("verdict <> {Verdict.accepted}")
  lines = storage.read_lines(edit tx, rejected, found)
  sheets.download("batch-{id}-rejected.csv", rejects.sheet(lines))
}

data Changes is Json { changes: List<Change> }

fn show_changes(clerk: Clerk, edit tx: Tx, id: Id<Batches>) -> Changes {
  found = error.found(tx.find<Batch>(access.batches(clerk), id))
  earlier = history.earlier_batches(edit tx, clerk, found)
  Changes { changes: history.read_changes(edit tx, clerk, found, earlier) }
}
