#!/bin/sh
# Runs the largest corrections that the limits allow through the built server, alone and several at
# once.
set -e
. "$(dirname "$0")/support/desk.sh"

# every_line TEXT: writes a correction that gives each of 100,000 lines that text.
every_line() { seq 100000 | sed "s/\$/,$1/" > every.csv; }

# One correction replaces the most lines, and all of it outlasts a restart.
yes 213456782,000000012,9.50 | head -n 100000 > swapped.csv
call 201 ann /batches -F file=@swapped.csv
every_line 123456782,000000012,9.50
call 201 ann /batches/1/corrections -F file=@every.csv
has 1 '"status":"accepted"'

read_all() {
  for part in 1 2 2/changes; do
    call 200 bo /batches/$part
    cat reply >> "$1"
  done
}

read_all before
has 100000 '"digit_written_in":false'
has 0 '"digit_written_in":true'
stop
start
read_all after
cmp before after
call 200 bo /batches/2/sign-off -X POST

# The longest history of the most lines. Each has three problems, and bytes that JSON has to escape.
odd=$(printf '\001%.0s' $(seq 14))
yes "213456782,000000019,$odd$odd" | cut -c -40 | head -n 100000 > rejected.csv
call 201 ann /batches -F file=@rejected.csv
every_line "213456784,000000018,$odd"
call 201 ann /batches/3/corrections -F file=@every.csv
has 200000 '"expected_digit"'
echo 1,oops > one.csv
for id in $(seq 4 11); do call 201 ann /batches/$id/corrections -F file=@one.csv; done
call 200 bo /batches/12/changes
has 100000 '"digit_written_in":false'

every_line 213456783,000000012,12345678901.00
call 201 ann /batches/12/corrections -F file=@every.csv
call 200 bo /batches/13/changes
has 100000 '"digit_written_in":true'
call 409 bo /batches/13/sign-off -X POST
has 1 confirm_digits

# at_once PATH [ARGUMENTS]: has Bo send a request eight times at once, and counts each status.
at_once() {
  path=$1 senders=
  shift
  : > statuses
  for _ in $(seq 8); do
    curl -s -o /dev/null -w '%{http_code}\n' -b bo.cookies "$URL$path" "$@" >> statuses &
    senders="$senders $!"
  done

  wait $senders
  sort statuses | uniq -c | tee reply
}

at_once /batches/13/changes
has 1 '8 200'
at_once '/batches/13/sign-off?digits_confirmed=true' -X POST
has 1 '1 200'
has 1 '7 409'

call 201 ann /batches -F file=@rejected.csv
at_once /batches/14/corrections -F file=@every.csv
has 1 '1 201'
has 1 '7 409'

# The most text, which is 4 MiB with the two line endings, and then a byte more.
long_line() { printf '%s' "$1"; head -c "$2" /dev/zero | tr '\0' '\001'; echo; }
{ long_line '' 4190000; echo oops; } > long.csv
call 201 ann /batches -F file=@long.csv
long_line 2, 4303 > over.csv
call 413 ann /batches/16/corrections -F file=@over.csv
has 1 too_large
long_line 2, 4302 > fits.csv
call 201 ann /batches/16/corrections -F file=@fits.csv
long_line 1,x 4189999 > longest.csv
call 201 ann /batches/17/corrections -F file=@longest.csv
call 200 bo /batches/18/changes
has 2 '"first_number"'

# A file of corrections that's itself too large.
cat longest.csv longest.csv > large.csv
call 413 ann /batches/18/corrections -F file=@large.csv
call 200 bo '/batches?limit=1'
has 1 '"id":18,'
