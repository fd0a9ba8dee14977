#!/bin/sh
# Runs the largest files that the limits allow through the built server, alone and several at once.
set -e
. "$(dirname "$0")/support/desk.sh"

# The most lines, all accepted.
yes 123456782,000000012,12345678901234567.00 | head -n 100000 > accepted.csv
call 201 ann /batches -F file=@accepted.csv
has 100000 '"verdict":"accepted"'
call 403 ann /batches/1/sign-off -X POST
call 200 bo /batches/1/sign-off -X POST
has 1 '"status":"ready"'

# The most lines, each with three problems and with bytes that JSON has to escape.
yes "213456782,000000019,$(printf '\001%.0s' $(seq 20))" | head -n 100000 > rejected.csv
call 201 ann /batches -F file=@rejected.csv
has 200000 '"expected_digit"'
call 200 bo /batches/2
has 100000 '"verdict":"malformed"'
call 200 bo /batches/2/rejected.csv
has 100000 '213456782,000000019,'

# The longest line.
head -c 4190000 /dev/zero | tr '\0' , > commas.csv
call 201 ann /batches -F file=@commas.csv
call 200 bo /batches/3
call 200 bo /batches/3/rejected.csv
has 1 malformed

# Too many lines, and too many bytes.
head -c 4190000 /dev/zero | tr '\0' '\n' > blank.csv
call 413 ann /batches -F file=@blank.csv
has 1 too_many_lines
cat commas.csv commas.csv > large.csv
call 413 ann /batches -F file=@large.csv
call 200 bo /batches
has 3 '"uploaded_by":"ann"'

# upload CLERK FILE: prints the reply's status. Several of these can run at once.
upload() {
  curl -s -o /dev/null -w '%{http_code}\n' -b "$1.cookies" "$URL/batches" -F "file=@$2" || true
}

# Uploads of any size that overlap don't make each other start over. One that did would take a new
# id, so the newest batch's id would be more than the number of batches.
senders=
for size in 1 2 10 100 1000 5000; do
  head -n $size accepted.csv > $size.csv
  for name in ann bo; do
    for _ in $(seq 10); do upload $name $size.csv; done >> mixed.statuses &
    senders="$senders $!"
  done
done

wait $senders
[ "$(sort -u mixed.statuses)" = 201 ]
call 200 bo '/batches?limit=1'
has 1 "\"id\":$((3 + $(wc -l < mixed.statuses))),"

# Ann sends eight of the largest at once, and Bo sends small ones until she's done.
: > large.statuses
senders=
for _ in $(seq 8); do
  upload ann accepted.csv >> large.statuses &
  senders="$senders $!"
done

while
  upload bo 1.csv >> small.statuses
  [ "$(wc -l < large.statuses)" -lt 8 ]
do :; done

wait $senders
sort large.statuses small.statuses | uniq -c
[ "$(sort -u large.statuses small.statuses)" = 201 ]

# Eight of the largest differ from batch 1 in just their last line. They're signed off at once, and
# one becomes ready.
sed '$ s/00$/01/' accepted.csv > almost.csv
ids=
for _ in $(seq 8); do
  call 201 ann /batches -F file=@almost.csv
  ids="$ids $(head -c 40 reply | tr -cd 0-9)"
done

senders=
for id in $ids; do
  curl -s -w '\n' -b bo.cookies -X POST "$URL/batches/$id/sign-off" > "$id.signed" &
  senders="$senders $!"
done

wait $senders
cat ./*.signed > reply
has 1 '"status":"ready"'
has 7 '"code":"confirm_repeat"'

# This one does repeat batch 1.
call 201 ann /batches -F file=@accepted.csv
id=$(head -c 40 reply | tr -cd 0-9)
call 409 bo "/batches/$id/sign-off" -X POST
has 1 'Batch 1 '
call 200 bo "/batches/$id/sign-off?repeat_confirmed=true" -X POST
