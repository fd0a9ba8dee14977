// The route that marks a batch ready.
import error
import server/db { Tx }
import server/http
import server/row
import server/row_ids { Id }
import ./access { Batches, Clerk }
import ./batch { Batch }
import ./confirmation
import ./history
import ./names { Names }
import ./refusals
import ./repeats

pub fn sign_off_batch(
  clerk: Clerk,
  edit tx: Tx,
  id: Id<Batches>,
  digits: http.Later<confirmation.Digits>,
  repeat: http.Later<confirmation.Repeat>,
) -> Batch {
  // What `mark_ready` requires is true of the caller, and of the batch as it's stored.
  claim before mark_ready(_, _, signer, marked) {
    any names.of(_, whose) returned known { whose.id == clerk.id and known == signer }
      and any Tx.find_for_update<Batch>(_, _, _) returned stored { stored == some(marked) }
  }

  claim before mark_ready(_, _, signer, marked) {
    any history.earlier_batches(_, _, of) returned earlier {
      of == marked and every batch in earlier { not signer.has(batch.uploaded_by) }
    }
  }

  claim before mark_ready(_, _, _, marked) {
    any history.read_changes(_, _, of, _) returned changed {
      of == marked
        and (changed.all(change => not change.digit_written_in)
          or confirmation.is_given<confirmation.Digits> returned true)
    }
  }

  claim before mark_ready(_, _, _, marked) {
    any repeats.lock_and_find_ready(_, _, of) returned ready {
      of == marked and (ready is none or confirmation.is_given<confirmation.Repeat> returned true)
    }
  }

  found = error.found(tx.find_for_update<Batch>(access.batches(clerk), id))
  earlier = history.earlier_batches(edit tx, clerk, found)

  // These are read after the batches, so they include any name that the caller uploaded one under.
  signer = names.of(edit tx, clerk)
  if found.sign_off_refusal(earlier, signer) is some(why) { fail refusals.not_signed_off(why) }

  changed = history.read_changes(edit tx, clerk, found, earlier)
  if changed.any(change => change.digit_written_in) and not confirmation.is_given(digits) {
    fail refusals.unconfirmed(:digits)
  }

  // A confirmed repeat takes the lock too, so that one that's unconfirmed can't overlap it.
  if repeats.lock_and_find_ready(edit tx, clerk, found) is some(ready)
      and not confirmation.is_given(repeat) {
    fail refusals.unconfirmed(:repeat(ready))
  }

  mark_ready(edit tx, clerk, signer, found)
}

fn mark_ready(edit tx: Tx, clerk: Clerk, signer: Names, marked: Batch) -> Batch {
  proved require not signer.has(marked.uploaded_by) and marked.status is :accepted

  row.required(tx.execute_one<Batch>("""
    update {access.batches(clerk)} set signed_off_by = {signer.present}, signed_off_at = now()
    where id = {marked.id} returning *
    """))
}
