# Notes

## Open questions about the spec
None.

## Rules that must always hold
1. An account number whose check digit would come out as ten is never accepted, whatever its last digit is.
2. If I swap two adjacent, different digits of a valid number, it's rejected.
3. I only ever see an account number as it was uploaded. None is corrected, padded or trimmed.
4. I never mark ready a batch if I uploaded it or any batch that led to it, under any name that I've had.
5. A batch with a rejected line is never ready.
6. Once my session has gone idle, or I've ended it, nobody can use it.
7. A stored batch's counts are true of its lines. Nothing in it is added, edited or deleted afterward, apart from its sign-off, or which batch replaced it.
8. If I'm told that an account is wrong, it is, and the digit that I'm told was expected is the one that fits it.
9. If I'm told that my password was changed, the old one no longer signs me in. My present name never does, even if I'm renamed to my password, and whoever chose that.
10. Nobody reads, uploads, corrects or signs off a batch in my name until I've changed my first password. A session that was opened with it never reaches a batch.
11. A correction never alters, drops, repeats or reorders a line that was accepted, and every difference from the first file shows in the changes.
12. A batch is replaced once at most, even if clerks act at once, so one upload never leads to two ready batches.
13. One name never stands for two different clerks, even if it's asked for twice at once.
14. A refused rename changes nothing.
15. A batch that repeats a ready one never becomes ready unless I confirm that when I sign it off, even if both are signed off at once.
16. A correction that was written from an earlier sheet never changes or drops a different line unless I confirm its numbers.

## Other rules
- Every clerk who has changed their first password sees every batch.
- Until then, each route under `/batches` gives them 403 `must_change_password`, whether or not the batch exists. Nothing is stored, and an idempotency key isn't used up. Their routes for sessions and passwords all work.
- A clerk who was added before changes were recorded has to make one too, once. Their batches and sign-offs stay as they are.
- The administrator adds and renames clerks, and can do nothing else. Nobody can remove a clerk or reset a forgotten password.
- One rejected line makes the whole batch `rejected`, so the branch has to send a correction.
- A remainder-ten account is a bad check digit with no expected digit, since no digit would do.
- The sheet is a CSV. It puts a `'` before uploaded text that a spreadsheet would run as a formula or turn into a number. That keeps rule 3, as no uploaded character is changed or lost.
- There's no quota on what a clerk uploads.
- A line ends at LF or CR LF. The line ending, and a byte-order mark at the start of the file, aren't part of its text.
- A blank line, a header, and a field with quotes or spaces around it are malformed.
- A file that's empty, isn't UTF-8 or has a NUL is refused whole, and so is a form with several files.
- Any nine digits that pass the check are an account, even 000000000, and a transfer may be from an account to itself.
- A file that's uploaded twice makes two batches, unless both requests have the same `idempotency-key` header. For a day, that clerk's further uploads under the key get 409 `already_done`, without the verdicts. That goes for a different file too, which isn't stored.
- A correction has an upload's rules for files and keys. A key that was used for either is used up for both.
- In a correction, only the exact word `drop` drops a line. `3,DROP` gives line 3 that text, and `3,` makes it blank. A blank line in the file itself is a `bad_correction`.
- A correction may give a line the text that it already has, and still counts as one of the ten.
- A correction's numbers may need confirming even if it drops that line or leaves its text as it is, and even if nobody downloaded the earlier sheet.
- Toward a corrected batch's 4 MiB, every line counts one byte for its ending, even the last.
- A line that has only moved up, or is back to its first text, isn't among the changes.
- For `digit_written_in`, only a text with three fields has accounts, and a digit was expected only where the line's problems gave one. That can be on a malformed line. A changed line is marked even if it had that account from the start, and only its other fields were mended.
- Only the exact value `true` confirms anything. Any other, or a parameter that's given twice, is the same as leaving that one out. One confirmation never stands for another, and one that isn't needed is ignored.
- If a batch repeats several ready ones, `confirm_repeat` names the one with the lowest id.
- A clerk's name is 1 to 64 lower-case letters, digits, dots, underscores or hyphens. Signing in ignores its case.
- A batch shows the name that its clerk had when it was stored or signed off, even if the request began to arrive before a rename.
- The audit log knows a clerk by the name that they were added under.
- A rename to the clerk's password succeeds, since refusing it would tell the administrator the password. Signing in with it then gets a wrong password's 401, but an open session still takes it.
- A rename ignores an `idempotency-key`, as adding a clerk does, so repeating one that worked gets 404. A key that a clerk has used stays used after they're renamed.
- A password has at least 8 characters, and isn't a common one. Nor is it the clerk's present name, in any mix of capitals or with spaces around it. It may be an earlier name.
- A new password can't be the current one, however its accents are encoded, but may be an older one.
- A refused change leaves the password and every session as they were. A wrong old password gets 403, unless the new one is too short, too long or common, which gets 400 first.
- An upload, a sign-off or any other change is refused if its session is ended while the request is still arriving.
- A session's use is recorded at most once a minute, so an idle one can end up to a minute early.
- A clerk can have 20 sessions. Another ends the one that was used least recently.
