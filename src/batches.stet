// The routes for batches.
import error
import json { Json }
import multipart
import server/db { Db, Tx }
import server/http { Created }
import server/owned
import server/row
import server/row_ids { Id }
import server/sheets
import server/verbs { Verbs }
import ./access { Batches, Clerk, Lines }
import ./batch { Batch, Status }
import ./batch_file { Line }
import ./changes { Change }
import ./confirmation
import ./correction
import ./history
import ./names { Names }
import ./refusals
import ./rejects
import ./repeats
import ./storage { Report }
import ./transfer { Verdict }

// Room for the most lines that a file may have, at 40 bytes each.
const max_upload_bytes = 4 << 20

pub fn add_routes(edit router: http.Router<Text>) {
  // These handle all of a batch's lines at once.
  router.with(http.Options { cpu: 3s }, whole_batch => {
    whole_batch.with(http.Options { max_body: max_upload_bytes }, group => {
      group.change("POST /batches", upload)
      group.change("POST /batches/:id/corrections", correct)
    })

    whole_batch.query("GET /batches/:id", show)
    whole_batch.query("GET /batches/:id/rejected.csv", download_rejected)
    whole_batch.query("GET /batches/:id/changes", show_changes)
    whole_batch.change("POST /batches/:id/sign-off", sign_off)
  })

  router.read("GET /batches", list)
}

fn upload(clerk: Clerk, edit tx: Tx, form: multipart.Form) -> Created<Report> {
  // The reply has the uploaded file's own lines, and those are what's sent to the database.
  claim if succeeds {
    form.files is [sent]
      and sent.content.utf8() is some(text)
      and batch_file.are_judged(result.value.lines, text.lines())
  }

  claim if succeeds { storage.add_batch returned result.value }

  file = only_file(form)
  lines = batch_file.read(file.content) catch e { fail refusals.unreadable(e) }
  Created(storage.add_batch(edit tx, clerk, file.header.client_file_name, lines, origin: none))
}

// A second file is refused, so that nobody takes it to have been checked.
fn only_file(form: multipart.Form) -> read multipart.UploadedFile {
  if form.files.size != 1 { fail refusals.not_one_file() }
  form.files[0]
}

// The id is read late, since an upload's refusals come before any 404.
fn correct(
  clerk: Clerk,
  edit tx: Tx,
  id: http.Later<Id<Batches>>,
  numbers: http.Later<confirmation.Numbers>,
  form: multipart.Form,
) -> Created<Report> {
  // Nothing is stored unless the batch was still rejected when it was locked.
  claim before storage.add_batch(_, _, _, _, origin) {
    any Tx.find_for_update<Batch>(_, _, _) returned stored {
      stored is some(batch) and batch.status is :rejected and origin?.replaces == batch.id
    }
  }

  // The reply has the corrected lines, judged as an upload's are, and those are what's stored.
  claim if succeeds {
    any correction.apply(_, _) returned drafts {
      batch_file.are_judged(result.value.lines, drafts.map(draft => draft.text[..]))
    }
  }

  claim if succeeds { storage.add_batch returned result.value }

  claim before storage.add_batch(_, _, _, _, origin) {
    last correction.apply(_, _) returned drafts
      and origin is some(from)
      and from.first_numbers == drafts.map(draft => draft.first_number)
  }

  claim never uses Db.write except [storage.add_batch]

  claim before correction.apply(lines, sent) {
    form.files is [file]
      and file.content.utf8() is some(text)
      and sent == text.lines()
      and last history.traced_lines(_, _, _) returned stored
      and lines == stored
  }

  // Nothing is stored if a number may have meant another line, unless the clerk confirmed it.
  claim before storage.add_batch(_, _, _, _, _) {
    confirmation.is_given<confirmation.Numbers> returned true
      or any history.first_reused_number(_, _, lines, sent, searched) returned none {
        any correction.apply(to, applied) returned _ { to == lines and applied == sent }
          and any history.earlier_batches(_, _, _) returned earlier { earlier == searched }
      }
  }

  file = only_file(form)
  entries = batch_file.split(file.content) catch e { fail refusals.unreadable(e) }

  // A second correction waits for this lock, and then finds that the batch has been replaced.
  found = error.found(tx.find_for_update<Batch>(access.batches(clerk), id.read()))
  earlier = history.earlier_batches(edit tx, clerk, found)
  if found.correction_refusal(earlier) is some(why) { fail refusals.uncorrectable(why) }

  old_lines = history.traced_lines(edit tx, clerk, found)
  drafts = correction.apply(old_lines, entries) catch e { fail refusals.not_applied(e) }
  if not confirmation.is_given(numbers)
      and history.first_reused_number(edit tx, clerk, old_lines, entries, earlier)
        is some(position) {
    fail refusals.unconfirmed(:numbers(position))
  }

  lines = batch_file.judge(drafts.map(draft => draft.text[..]))
  origin = storage.Origin {
    replaces: found.id,
    first_numbers: drafts.map(draft => draft.first_number),
  }

  Created(storage.add_batch(edit tx, clerk, file.header.client_file_name, lines, origin))
}

data Filter is http.Query { status: Status? = none }

fn list(clerk: Clerk, filter: Filter, paging: owned.Wanted<100>) -> db.Page<Batch> {
  var rows = access.batches(clerk).read_only()
  if filter.status is some(status) { rows = rows.where("status = {status}") }
  db.page<Batch>(rows, "id desc", paging.page())
}

fn show(clerk: Clerk, edit tx: Tx, id: Id<Batches>) -> Report {
  claim if succeeds {
    last storage.read_lines(_, _, _) returned lines and result.lines == lines
  }

  found = error.found(tx.find<Batch>(access.batches(clerk), id))
  Report {
    batch: found,
    lines: storage.read_lines(edit tx, access.lines(clerk).read_only(), found),
  }
}

fn download_rejected(clerk: Clerk, edit tx: Tx, id: Id<Batches>) -> http.Response {
  claim before rejects.sheet(written) {
    last storage.read_lines(_, _, _) returned lines and written == lines
  }

  found = error.found(tx.find<Batch>(access.batches(clerk), id))
  rejected = access.lines(clerk).read_only().where("verdict <> {Verdict.accepted}")
  sheets.download(
    "batch-{id}-rejected.csv",
    rejects.sheet(storage.read_lines(edit tx, rejected, found)),
  )
}

data Changes is Json { changes: List<Change> }

fn show_changes(clerk: Clerk, edit tx: Tx, id: Id<Batches>) -> Changes {
  found = error.found(tx.find<Batch>(access.batches(clerk), id))
  earlier = history.earlier_batches(edit tx, clerk, found)
  Changes { changes: history.read_changes(edit tx, clerk, found, earlier) }
}

fn sign_off(
  clerk: Clerk,
  edit tx: Tx,
  id: Id<Batches>,
  digits: http.Later<confirmation.Digits>,
  repeat: http.Later<confirmation.Repeat>,
) -> Batch {
  // What `mark_ready` requires is true of the caller, and of the batch as it's stored.
  claim before mark_ready(_, _, signer, marked) {
    any names.of(_, whose) returned known { whose.id == clerk.id and known == signer }
      and any Tx.find_for_update<Batch>(_, _, _) returned stored { stored == some(marked) }
  }

  claim before mark_ready(_, _, signer, marked) {
    any history.earlier_batches(_, _, of) returned earlier {
      of == marked and every batch in earlier { not signer.has(batch.uploaded_by) }
    }
  }

  claim before mark_ready(_, _, _, marked) {
    any history.read_changes(_, _, of, _) returned changed {
      of == marked
        and (changed.all(change => not change.digit_written_in)
          or confirmation.is_given<confirmation.Digits> returned true)
    }
  }

  claim before mark_ready(_, _, _, marked) {
    any repeats.lock_and_find_ready(_, _, of) returned ready {
      of == marked and (ready is none or confirmation.is_given<confirmation.Repeat> returned true)
    }
  }

  found = error.found(tx.find_for_update<Batch>(access.batches(clerk), id))
  earlier = history.earlier_batches(edit tx, clerk, found)

  // These are read after the batches, so they include any name that the caller uploaded one under.
  signer = names.of(edit tx, clerk)
  if found.sign_off_refusal(earlier, signer) is some(why) { fail refusals.not_signed_off(why) }

  changed = history.read_changes(edit tx, clerk, found, earlier)
  if changed.any(change => change.digit_written_in) and not confirmation.is_given(digits) {
    fail refusals.unconfirmed(:digits)
  }

  // A confirmed repeat takes the lock too, so that one that's unconfirmed can't overlap it.
  if repeats.lock_and_find_ready(edit tx, clerk, found) is some(ready)
      and not confirmation.is_given(repeat) {
    fail refusals.unconfirmed(:repeat(ready))
  }

  mark_ready(edit tx, clerk, signer, found)
}

fn mark_ready(edit tx: Tx, clerk: Clerk, signer: Names, marked: Batch) -> Batch {
  proved require not signer.has(marked.uploaded_by) and marked.status is :accepted

  row.required(tx.execute_one<Batch>("""
    update {access.batches(clerk)} set signed_off_by = {signer.present}, signed_off_at = now()
    where id = {marked.id} returning *
    """))
}
