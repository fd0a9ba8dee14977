# Notes

## Open questions about the spec
- **What are the weights?** SPEC.md doesn't give them. They're 9, 8, 7, 6, 5, 4, 3 and 2 from the left, and the check digit is the remainder itself, so that "remainder ten" and "a check digit of ten" are the same thing. If the office has other weights, real numbers will be rejected until these are changed.
- **What's in a batch file?** SPEC.md doesn't say. Each line is `from,to,amount`, with no header.
- **Is a batch with some rejected lines "accepted"?** It's taken not to be, so it can never be ready, and the branch sends a new file.
- **Which verdict does a remainder-ten account get?** A bad check digit, with no expected digit, since no digit would do.
- **Who makes clerks?** An administrator, who isn't a clerk and can't reach batches. They're trusted to give each person one account, since the service can't tell that two accounts are one person.

## Rules that must always hold
1. An account number whose check digit would come out as ten is never accepted, whatever its last digit is.
2. If I swap two adjacent, different digits of a valid number, it's rejected.
3. I only ever see an account number as it was uploaded. None is corrected, padded or trimmed.
4. A batch is never marked ready by the clerk who uploaded it.
5. A batch with a rejected line is never ready.
6. Once my session has gone idle, or I've ended it, nobody can use it.
