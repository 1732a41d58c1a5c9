#!/bin/sh
# flash.sh and publish.sh work however the tracker's address is written.
set -e
. "$(dirname "$0")/helpers/commands.sh"
start_server
printf abcdef > f
printf aaaa > a

# Publishes, flashes and cancels at the address $1, with the new device $2 of the new model $3.
try_address() {
  register "$2" "$3"
  URL=$1 publish_exits 0 "$3" 1.0.0 f
  URL=$1 flash_exits 0 "$2" 1.0.0 f
  shows "/$2" '"status":"idle","image":{"version":"1.0.0"'

  URL=$1 publish_exits 0 "$3" 1.1.0 a
  start_flash "$2" "$(image_json 1.1.0 a)"
  URL=$1 flash_exits 1 "$2" 1.0.0 f
  has errors 'flash 2 is in progress'
  sh -c "$(tail -n 1 errors)" > /dev/null 2>&1
  shows "/$2/flashes/2" '"outcome":"canceled"'
}

echo "an address may end in a slash"
try_address "$URL/" valve-1 valve

echo "every way to write it works alike"
for host in "$URL" "${URL#http://}" "HTTP://localhost:$PORT"; do
  for ending in '' / // ///; do
    id=way-$((ways += 1))
    try_address "$host$ending" $id $id
  done
done
