#!/bin/sh
# Runs the longest history of the most lines through the built server, where every correction drops
# a line and so moves the rest.
set -e
. "$(dirname "$0")/support/desk.sh"

# payments OFF: prints 100,000 lines whose accounts all differ, and whose check digits are off by so much.
payments() {
  awk -v off="$1" '
    function account(  sum, i) {
      do {
        stem = sprintf("%08d", ++count * 397)
        sum = 0
        for (i = 1; i <= 8; i++) sum += (10 - i) * substr(stem, i, 1)
      } while (sum % 11 == 10)
      return stem (sum % 11 + off) % 10
    }
    BEGIN { for (n = 0; n < 100000; n++) { from = account(); print from "," account() ",9.50" } }'
}

payments 1 > first.csv
call 201 ann /batches -F file=@first.csv
echo 1,drop > drop.csv
for id in $(seq 9); do
  call 201 ann "/batches/$id/corrections?numbers_confirmed=true" -F file=@drop.csv
done

# Each line that's left gets the accounts of the line nine above it, with their expected digits.
payments 0 | head -n 99991 | awk '{ print NR "," $0 }' > every.csv
call 409 ann /batches/10/corrections -F file=@every.csv
has 1 confirm_numbers
call 201 ann '/batches/10/corrections?numbers_confirmed=true' -F file=@every.csv
has 1 '"status":"accepted"'

call 200 bo /batches/11/changes
has 99991 '"digit_written_in":true'
call 409 bo /batches/11/sign-off -X POST
has 1 confirm_digits
call 200 bo '/batches/11/sign-off?digits_confirmed=true' -X POST
