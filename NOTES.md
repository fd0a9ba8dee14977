# Notes

## Open questions about the spec
- **What are the weights?** SPEC.md doesn't give them. They're 9, 8, 7, 6, 5, 4, 3 and 2 from the left, and the check digit is the remainder itself, so that "remainder ten" and "a check digit of ten" are the same thing. If the office has other weights, real numbers will be rejected until these are changed.
- **What's in a batch file?** SPEC.md doesn't say. Each line is `from,to,amount`, with no header.
- **Is a batch with some rejected lines "accepted"?** It's taken not to be, so it can never be ready, and the branch sends a new file.
- **Which verdict does a remainder-ten account get?** A bad check digit, with no expected digit, since no digit would do.
- **May the sheet mark a line as text?** It puts a `'` before uploaded text that a spreadsheet would run as a formula or turn into a number, since that would drop leading zeros and show another account. One can also come inside a line, as in `a,'=2`. This is taken to keep rule 3, as no uploaded character is changed or lost. The JSON has no such marks. Some text that a spreadsheet might still convert gets no mark, such as `£000000019` or `000000019;000000012;5.00`. An Excel workbook in place of the CSV would need no marks at all.
- **Who makes clerks?** An administrator, who isn't a clerk and can't reach batches. They're trusted to give each person one account, since the service can't tell that two accounts are one person. SPEC.md has no way to remove a clerk or reset a forgotten password, so there's none.
- **Must a clerk replace their first password?** The administrator chooses it, and can sign off in that clerk's name until it's changed. Nothing forces a change. The alternative is to keep a clerk from batches until they've chosen another.
- **Should there be a limit on what one clerk uploads?** There's none, and no batch can be deleted. A 300 KB file of malformed lines takes 27 MB in the database. If one clerk sends twenty of the largest files at once, other clerks' uploads wait for seconds, and at forty some get a 503. A quota would stop that, but it needs the office's real volumes.

## Rules that must always hold
1. An account number whose check digit would come out as ten is never accepted, whatever its last digit is.
2. If I swap two adjacent, different digits of a valid number, it's rejected.
3. I only ever see an account number as it was uploaded. None is corrected, padded or trimmed.
4. A batch is never marked ready by the clerk who uploaded it.
5. A batch with a rejected line is never ready.
6. Once my session has gone idle, or I've ended it, nobody can use it.
7. A stored batch's counts are true of its lines. Nothing in it is added, edited or deleted afterward, apart from its sign-off.
8. If I'm told that an account is wrong, it is, and the digit that I'm told was expected is the one that fits it.
9. If I'm told that my password was changed, the old one no longer signs me in, and neither does my name.

## Other rules
- Every clerk sees every batch.
- A line ends at LF or CR LF. The line ending, and a byte-order mark at the start of the file, aren't part of its text.
- A blank line, a header, and a field with quotes or spaces around it are malformed.
- A file that's empty, isn't UTF-8 or has a NUL is refused whole, and so is a form with several files.
- Any nine digits that pass the check are an account, even 000000000, and a transfer may be from an account to itself.
- A file that's uploaded twice makes two batches, unless both requests have the same `idempotency-key` header. For a day, that clerk's further uploads under the key get 409 `already_done`, without the verdicts. That goes for a different file too, which isn't stored.
- A clerk's name is 1 to 64 lower-case letters, digits, dots, underscores or hyphens. Signing in ignores its case.
- A password has at least 8 characters, and isn't a common one. Nor is it the clerk's name, in any mix of capitals or with spaces around it.
- A new password can't be the current one, however its accents are encoded, but may be an older one.
- A refused change leaves the password and every session as they were. A wrong old password gets 403, unless the new one is too short, too long or common, which gets 400 first.
- An upload, a sign-off or any other change is refused if its session is ended while the request is still arriving.
- A session's use is recorded at most once a minute, so an idle one can end up to a minute early.
- A clerk can have 20 sessions. Another ends the one that was used least recently.
