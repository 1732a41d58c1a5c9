# Helpers for the scripts that send the built server enough writes to reach the store's limits.

# Starts the server, with the memory limit $1.
start() {
  STET_MEMORY=$1 "$PROGRAM" > /dev/null 2> server.log &
  server=$!
  trap 'kill $server 2> /dev/null || true' EXIT
  curl --silent --fail --retry 30 --retry-delay 1 --retry-connrefused "$URL/healthz" > /dev/null
}

# Prints the lines $2 for each number from 1 to $1, which takes the place of each @.
repeat() { seq "$1" | awk -v lines="$2" '{ text = lines; gsub("@", $1, text); print text }'; }

# Posts each line of "PATH KEY JSON", where - is no key, and prints the statuses that came back.
# Its arguments are passed to curl.
post_all() {
  awk -v url="$URL" '{
    if (NR > 1) print "next"
    printf "url = %s/api/%s\nrequest = POST\n", url, $1
    if ($2 != "-") printf "header = idempotency-key:%s\n", $2
    if ($3 != "") printf "json = %s\n", $3
    print "output = /dev/null\nwrite-out = \"%{http_code}\\n\""
  }' | curl --no-progress-meter --config - "$@" | sort -u | paste -s -d ' '
}

# Expects every one of the requests that `repeat $2 $3` lists to get the status $1.
expect() {
  statuses=$(repeat "$2" "$3" | post_all --parallel)
  [ "$statuses" = "$1" ] || { echo "$3: expected $1, and got $statuses"; exit 1; }
}

image="{\"version\":\"1.0.0\",\"size\":4,\"sha256\":\"$(printf '%064d' 0)\"}"

# Starts and cancels flashes of the devices h1 to h1000, until the store refuses one.
fill_history() {
  for flash in $(seq 200); do
    repeat 1000 "devices/h@/flashes - $image" | post_all --parallel | grep -q 507 && return
    repeat 1000 "devices/h@/flashes/$flash/cancel -" | post_all --parallel | grep -q 507 && return
  done
  echo "the store never filled"
  exit 1
}
