// The route that makes a new batch from a rejected one and a file of corrections.
import error
import multipart
import server/db { Db, Tx }
import server/http { Created }
import server/row_ids { Id }
import ./access { Batches, Clerk }
import ./batch { Batch }
import ./batch_file
import ./confirmation
import ./correction
import ./history
import ./refusals
import ./storage { Report }
import ./uploading

// The id is read late, since an upload's refusals come before any 404.
pub fn correct_batch(
  clerk: Clerk,
  edit tx: Tx,
  id: http.Later<Id<Batches>>,
  numbers: http.Later<confirmation.Numbers>,
  form: multipart.Form,
) -> Created<Report> {
  claim never uses Db.write except [storage.add_batch]

  // Nothing is stored unless the batch was still rejected when it was locked.
  claim before storage.add_batch(_, _, _, _, origin) {
    any Tx.find_for_update<Batch>(_, _, _) returned stored {
      stored is some(batch) and batch.status is :rejected and origin?.replaces == batch.id
    }
  }

  // The reply has the corrected lines, judged as an upload's are, and those are what's stored.
  claim if succeeds {
    any correction.apply(_, _) returned drafts {
      batch_file.are_judged(result.value.lines, drafts.map(draft => draft.text[..]))
    }
  }

  claim if succeeds { storage.add_batch returned result.value }

  claim before storage.add_batch(_, _, _, _, origin) {
    last correction.apply(_, _) returned drafts
      and origin is some(from)
      and from.first_numbers == drafts.map(draft => draft.first_number)
  }

  claim before correction.apply(lines, sent) {
    form.files is [file]
      and file.content.utf8() is some(text)
      and sent == text.lines()
      and last history.traced_lines(_, _, _) returned stored
      and lines == stored
  }

  // Nothing is stored if a number may have meant another line, unless the clerk confirmed it.
  claim before storage.add_batch(_, _, _, _, _) {
    confirmation.is_given<confirmation.Numbers> returned true
      or any history.find_number_to_confirm(_, _, lines, sent, searched) returned none {
        any correction.apply(to, applied) returned _ { to == lines and applied == sent }
          and any history.earlier_batches(_, _, _) returned earlier { earlier == searched }
      }
  }

  file = uploading.only_file(form)
  entries = batch_file.split(file.content) catch e { fail refusals.unreadable(e) }

  // A second correction waits for this lock, and then finds that the batch has been replaced.
  found = error.found(tx.find_for_update<Batch>(access.batches(clerk), id.read()))
  earlier = history.earlier_batches(edit tx, clerk, found)
  if found.correction_refusal(earlier) is some(why) { fail refusals.uncorrectable(why) }

  old_lines = history.traced_lines(edit tx, clerk, found)
  drafts = correction.apply(old_lines, entries) catch e { fail refusals.not_applied(e) }
  if not confirmation.is_given(numbers)
      and history.find_number_to_confirm(edit tx, clerk, old_lines, entries, earlier)
        is some(position) {
    fail refusals.unconfirmed(:numbers(position))
  }

  lines = batch_file.judge(drafts.map(draft => draft.text[..]))
  origin = storage.Origin {
    replaces: found.id,
    first_numbers: drafts.map(draft => draft.first_number),
  }

  Created(storage.add_batch(edit tx, clerk, file.header.client_file_name, lines, origin))
}
