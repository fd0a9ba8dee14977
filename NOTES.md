# Notes

## Open questions about the spec
None.

## Rules that must always hold
1. An account number whose check digit would come out as ten is never accepted, whatever its last digit is.
2. If I swap two adjacent, different digits of a valid number, it's rejected.
3. I only ever see an account number as it was uploaded. None is corrected, padded or trimmed.
4. If I'm told that an account is wrong, it is, and the digit that I'm told was expected is the one that fits it.
5. A batch is never ready if it has a rejected line, or if its signer uploaded it or any batch that led to it, under any name that they've had.
6. A stored batch's counts are true of its lines. Nothing in it is added, edited or deleted afterward, apart from its sign-off, or which batch replaced it.
7. A correction never alters, drops, repeats or reorders a line that was accepted, and every difference from the first file shows in the changes. If it was written from an earlier sheet, it never changes or drops a different line unless I confirm its numbers.
8. Even if clerks act at once, a batch is replaced once at most, so one upload never leads to two ready batches, and a batch that repeats a ready one never becomes ready unless its signer confirms that.
9. Once my session has gone idle, or I've ended it, nobody can use it.
10. If I'm told that my password was changed, the old one no longer signs me in. My present name never does, even if I'm renamed to my password, and whoever chose that.
11. Nobody reads, uploads, corrects or signs off a batch in my name until I've changed my first password. A session that was opened with it never reaches a batch.
12. One name never stands for two different clerks, even if it's asked for twice at once, and a refused rename changes nothing.

## Other rules

### Uploads
- A line ends at LF or CR LF. The line ending, and a byte-order mark at the start of the file, aren't part of its text.
- A file that's empty, isn't UTF-8 or has a NUL is refused whole, and so is a form with several files. That goes for a correction too, as do an upload's limits.
- A malformed line has a problem whose `reason` is `not_three_fields`, `not_nine_digits` or `not_an_amount`. That includes a blank line, a header, and a field with quotes or spaces around it.
- A bad check digit is a `wrong_check_digit`, which has an `expected_digit`, or a `remainder_ten`, which has none. A malformed line lists those too.
- Any nine digits that pass the check are an account, even 000000000, and a transfer may be from an account to itself.
- Every clerk sees every batch, and there's no quota on what they upload.

### Corrections
- A correction's lines can be in any order. Only the exact word `drop` drops a line, so `3,DROP` gives line 3 that text, and `3,` makes it blank.
- The new batch has `replaces`, and the old one `replaced_by`. The new lines are numbered from 1 and judged again. A rejected line that wasn't named stays, and a further correction goes by the new numbers.
- A correction may give a line the text that it already has, and still counts as one of the ten.
- After an upload's refusals, and 404 for no such batch, a correction gets the first of these:
  1. 409 `not_rejected`, `already_replaced` or `too_many_corrections`.
  2. 400 `bad_correction`, if a line is blank or in the wrong form, has a leading zero, names no rejected line or repeats a number. The message gives its position.
  3. 400 `nothing_left` if every line would be dropped, or 413 `too_large`. Toward the 4 MiB, every line counts one byte for its ending, even the last.
  4. 409 `confirm_numbers`, with the position of the first such number. A line is the same line however its text was corrected. The desk asks even if the correction drops the line or leaves its text as it is, and even if nobody downloaded the earlier sheet.
- A change has the line's `first_number` and what it `was`, and unless it was dropped, its `number` and what it is `now`. A line that has only moved up, or is back to its first text, isn't among the changes.
- For `digit_written_in`, the digit may have been expected in either field of any line, even a malformed one, in any batch that led to this one. A changed line is marked even if it had that account from the start, and only its other fields were mended.

### Sign-offs and confirmations
- A sign-off gets the first of 409 `has_rejected_lines` or `already_ready`, 403 `own_batch`, 409 `confirm_digits` and 409 `confirm_repeat`.
- Only the lines' texts make a repeat, and not the clerks, the files' names or their line endings. The message names the ready batch, or the one with the lowest id if there are several.
- Only the exact value `true` confirms anything. Any other, or a parameter that's given twice, is the same as leaving that one out. One confirmation never stands for another, and one that isn't needed is ignored.

### Idempotency keys
- A file that's uploaded twice makes two batches, unless both requests have the same `idempotency-key` header. For a day, that clerk's further uploads and corrections under a key that either has used get 409 `already_done`, without the verdicts. That goes for a different file too, which isn't stored.
- A sign-off that's repeated under its key gets the same reply, and signing off another batch under that key gets 409 `key_reused`.
- A refused upload, correction or sign-off stores nothing, and doesn't use up its key.
- Adding or renaming a clerk ignores a key, so repeating one that worked gets 409 `name_taken` or 404.

### Clerks and their names
- The administrator adds and renames clerks, and can do nothing else.
- A name is 1 to 64 lower-case letters, digits, dots, underscores or hyphens. Signing in ignores its case.
- A rename returns the new `name`. It gets 400 if either name is missing or isn't in that form, then 404 if no clerk has `name` now, and then 409 `name_taken` if another clerk ever had `new_name`. A clerk can be given an earlier name back.
- A batch shows the name that its clerk had when it was stored or signed off, even if the request began to arrive before a rename. The audit log knows a clerk by the name that they were added under.
- A rename to the clerk's password succeeds, since refusing it would tell the administrator the password. Signing in with it then gets a wrong password's 401, but an open session still takes it.

### Passwords and sessions
- Until a clerk has changed their first password, each route under `/batches` gives them 403 `must_change_password`, whether or not the batch exists. Their routes for sessions and passwords all work.
- A password has at least 8 characters, and isn't a common one. Nor is it the clerk's present name, in any mix of capitals or with spaces around it, though it may be an earlier name. A new one can't be the current one, however its accents are encoded. Each of those gets 400 `bad_password`.
- A refused change leaves the password and every session as they were. A wrong old password gets 403, unless the new one is too short, too long or common, which gets 400 first.
- An upload, a sign-off or any other change is refused if its session is ended while the request is still arriving.
- A session's use is recorded at most once a minute, so an idle one can end up to a minute early.
- A clerk can have 20 sessions. Another ends the one that was used least recently.
