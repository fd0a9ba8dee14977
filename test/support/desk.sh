# Each script in test/ begins by reading this in. It starts the built server until the script ends,
# and signs in the clerks ann and bo, who have replaced their first passwords.

export ADMIN_TOKEN=a-token-for-this-script
start() {
  "$PROGRAM" &
  server=$!
  curl -sf --retry 60 --retry-delay 1 --retry-all-errors "$URL/healthz" > /dev/null
}

stop() { kill $server; wait $server; }

# call STATUS CLERK PATH [ARGUMENTS]: makes a request, checks its status and saves its body in `reply`.
call() {
  wanted=$1 jar=$2.cookies path=$3
  shift 3
  got=$(curl -s -o reply -w '%{http_code} %{time_total}s %{size_download} bytes' -b "$jar" -c "$jar" "$URL$path" "$@")
  echo "$path: $got"
  [ "${got%% *}" = "$wanted" ] || { head -c 300 reply; exit 1; }
}

# has COUNT TEXT: checks how many times the last reply has the text.
has() {
  got=$(grep -aoF "$2" reply | wc -l)
  [ "$got" -eq "$1" ] || { echo "expected $1 of $2, but found $got"; exit 1; }
}

start
trap stop EXIT

for name in ann bo; do
  first="first password of $name" own="the password of $name"
  credentials="{\"name\": \"$name\", \"password\": \"$first\"}"
  call 201 administrator /clerks --json "$credentials" -H "Authorization: Bearer $ADMIN_TOKEN"
  call 204 "$name" /session --json "$credentials"
  call 204 "$name" /password -X PUT --json "{\"old_password\": \"$first\", \"new_password\": \"$own\"}"
  call 204 "$name" /session --json "{\"name\": \"$name\", \"password\": \"$own\"}"
done
