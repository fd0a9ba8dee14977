# Reviews

## 2027-01-07, at 531273d
I found no bug that a caller can reach over HTTP. There's one in what the database promises.

### Bug: the database takes a batch that arrives already signed off by a clerk who had a part in it
Add `ann` and `bo`, rename `ann` to `ann.lee`, and then run this on the service's database:

    begin;
    insert into batch (id, file_name, uploaded_by, line_count, rejected_count, signed_off_by, signed_off_at)
      values (900001, 'x', 'ann', 1, 0, 'ann.lee', now());
    insert into batch_line values (900001, 1, '123456782,000000012,125.00', 'accepted', '[]');
    commit;

- **The right answer** is a refusal. README.md says that, whichever program writes to the database, a batch isn't signed off by its uploader or by the uploader of a batch that led to it, under any of their names.
- **What happened:** it commits, and `GET /batches/900001` shows a `ready` batch that one clerk both uploaded and signed off.
- It also commits for a replacement of `ann.lee`'s rejected batch that's inserted as uploaded by `bo` and signed off by `ann.lee`.

The insert is refused if both names are `ann`, and so is an update that signs off a stored batch as `ann.lee`. It takes another program that writes to the database, such as an import.

### For the owner to decide
README.md or NOTES.md allows each of these. I tried each, and it could hurt someone.
1. **The same payments can be ready twice.** One file that's uploaded twice can be signed off twice. So can a corrected batch and the branch's resent file, and the resent one needs no confirmation even if it has the expected digit written in.
2. **A password that others know can still be a clerk's.** A clerk can change back to the first password that the administrator chose, or to an earlier name, which every colleague sees on their old batches. The administrator can also replace a first password before the clerk does, and then sign off in that name.
3. **Nobody can shut a clerk out.** One who has left keeps their access, and a forgotten password can't be reset. A rename ends no session.
4. **A clerk who's renamed to their password is only protected at sign-in.** Whoever finds their open session can give the name as the password, and end their other sessions. After a further rename, that earlier name signs them in, and they can change the password with it. A first password that becomes the name signs in at once.
5. **A different file under a used idempotency key gets 409 `already_done`, and isn't stored.** A client that takes that for success loses the batch.
6. **A correction can change more than the fault, with no confirmation.** `213456782,000000012,9.50` became `123456782,000000024,95000.00` and was signed off. It shows only if the signer asks for the changes.
7. **A new last digit isn't marked if the line didn't have three fields.** `213456782,000000012,1,250.00` became `213456783,000000012,1250.00`, and needed no confirmation. The service had given no expected digit for that line.
8. **The sheet has no mark on `£000000019` or `000000019;000000012;5.00`,** so a spreadsheet may drop their zeros. I saw the CSV, but didn't open it in one.
9. **`000000000,000000000,1.00` is accepted,** though all zeros is often a field that was never filled in.

### What I tried
- **Input:** odd line endings, byte-order marks, encodings, file names, ids, paging, line numbers, names and passwords, and forms that were cut short or had two files.
- **A model of my own:** 300 random files and their corrections, 2,154 batches in all. Problems, changes and the need to confirm all agreed.
- **Strangers and repeats:** the routes with no session and with the wrong role, cross-site requests, reused keys, idle sessions, and sessions that ended while a request was arriving.
- **Two servers on one database:** 40 races for a name, and 120 each to correct and to sign off, during 6,500 renames. Each had one winner, and nobody signed off a batch that they had a part in.
- **Failures:** killing the server, and cutting its database connections, during a correction of 100,000 lines. The retry stored it once and whole.
- **Size:** 4 MiB lines of quotes, signs and separators, and 40 of the largest uploads at once, which all succeeded in 21 s.
- **An upgrade** straight from the first finished build (c9a4068), and then a rename, a correction and sign-offs on its batches.

## 2027-01-07, at a3676c7
A second look at the same code, where the review above didn't go. I found no new bug. The one above is still open.

### For the owner to decide
These go on from the nine above. None clearly breaks a rule as it's written, but I tried each, and it could hurt someone.

10. **A correction that uses an earlier sheet's numbers can overwrite another payment.** A file had a header, `213456782,000000012,9.50` and `000000024,000000050,40.00`, all rejected. After `1,drop`, I sent `2,123456782,000000012,9.50` to the new batch, as a branch would from the first sheet. It got 201, the 40.00 payment was gone, and the 9.50 one was there twice, once mended and once still rejected. README.md says to use the new numbers, but nothing notices if a branch doesn't.
11. **An expected digit needs no confirmation if it's written in on another line.** A header and `213456782,000000012,9.50` were corrected with `1,213456783,000000012,9.50` and `2,drop`. Neither change had `digit_written_in`, and a plain sign-off made the batch ready with the unintended account.
12. **Whoever finds an open session can keep its clerk from ending it, if they share an address,** as an office's terminals may. While it sent a stream of wrong passwords to `POST /session/end-others`, the clerk's right password got 429 there 18 times out of 18, over three minutes, and the found session still read batches. Signing in got 429 too. It did work to change the password in a session that the clerk already had, or to sign in and end the others from another address. README.md gives neither way out.
13. **Restoring a backup brings back sessions that were ended since.** After `pg_dump`, a sign-out and `pg_restore`, the signed-out cookie listed batches again. That takes a restore before the session would have gone idle. The server warns of it in its log, and `update st_origin set is_copy = true` before starting it prevents it. README.md says nothing of backups.
14. **A second file in a form is ignored if it has no file name.** `curl -F file=@good.csv -F 'file=@bad.csv;filename='` got 201 and an `accepted` batch of the first file alone, and so did `-F 'file=<bad.csv'`. NOTES.md says that a form with several files is refused, and the service doesn't count such a part as one.
15. **An amount has no upper limit.** One with 40 digits before the point is accepted, which whatever pays a ready batch may be unable to hold.

### What I tried
- **Shared terminals:** signing in over another clerk's cookie, two cookies at once, signing out with other credentials attached, and the headers on caching. Also the cookie and `HOSTS` behind a proxy.
- **Requests held open:** nine were kept arriving for 17 real minutes, until their sessions had gone idle, and all were refused. A request that arrives within about three seconds isn't checked again in full, so a read can be answered that long after a sign-out, and an upload stored that long after its session expires. I don't count that as a bug. Honest uploads that took 100 s were stored.
- **Everything at once:** about 21,000 uploads, corrections, sign-offs and reads on two servers, during 646 sign-outs, endings of other sessions and changes of password. There was no 5xx or deadlock, and no ended session worked on either server. Paging through the 7,682 batches by each status, with cursors passed between servers and clerks, matched the database.
- **Keys and forms:** one key across sign-offs and uploads, transfer encodings, nested forms, parts after the last boundary, and the sheet sent back as a batch and as a correction.
- **Passwords and names:** look-alike spaces and letters, a NUL, and names such as `..` and `null`. No password, token or account number that I looked for was in the log.
- **Size:** ten corrections of all 100,000 lines, and then 40 reads at once of a batch, its sheet and the changes, which took 13 s at worst. With 300,000 more batches stored, an upload or correction of 100,000 lines took under 3 s.
- **Operating it:** README.md's examples, four first starts at once, odd connection settings, a server frozen during a correction while another made one, and a restore. With the build from before renames left running after the upgrade, a renamed clerk still couldn't sign off her own batches through it.
- **Other writers to the database:** upserts, `merge`, `copy`, temporary tables, changing a clerk's id, and signing off a replacement before the batch that it replaces is inserted. All were refused.

I didn't try a database whose encoding isn't UTF-8, or any Postgres but 15.
