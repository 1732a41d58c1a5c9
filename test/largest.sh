#!/bin/sh
# Runs the built server on real sockets and files, with the largest chunks and the largest bus.
set -e
. "$(dirname "$0")/helpers/server.sh"
flash_script=$(dirname "$0")/../flash.sh

# Calls the path $2 with any further arguments, and expects the reply or its status to contain $1.
expect() {
  wanted=$1 path=$2
  shift 2
  curl --silent --write-out ' status %{http_code}' "$URL$path" "$@" > reply
  grep -qF "$wanted" reply || { echo "$path: expected $wanted in $(head -c 2000 reply)"; exit 1; }
}

start_server
expect 'status 201' /api/devices --json '{"id": "v1", "model": "valve"}'

# An image of 32 of the largest chunks and a bit more, which sha256sum and the server agree on.
head -c $((32 * 1048576 + 77)) /dev/urandom > image
CHUNK_SIZE=1048576 "$flash_script" v1 1.0.0 image > /dev/null
checksum=$(sha256sum < image | cut -d ' ' -f 1)

# A flash of the largest size, which the page hears of, and which outlasts a kill.
expect 'status 201' /api/devices/v1/flashes \
  --json "{\"version\": \"2.0.0\", \"size\": $((1 << 56)), \"sha256\": \"$checksum\"}"
chunk='/api/devices/v1/flashes/2/chunks/0?offset=0'
head -c 1048577 image > too_large
expect 'status 413' "$chunk" --upload-file too_large
expect 'status 200' "$chunk" --request PUT --data-binary abc
curl --silent --no-buffer --max-time 2 "$URL/devices/v1/events" | grep -q 'event: *changed'
kill_server
start_server
expect '0%: 3 of 72,057,594,037,927,936 bytes' /devices/v1
expect "$checksum" /api/devices/v1/detach --request POST
expect 'Rolled back to 1.0.0: detached' /devices/v1
expect 'status 200' /api/devices/v1/attach --request POST
expect 'status 201' /api/devices/v1/flashes/2/continue --request POST
expect '0%: 3 of 72,057,594,037,927,936 bytes' /devices/v1

# Fill the bus.
seq 2 10000 | awk -v url="$URL" '{
  if (NR > 1) print "next"
  printf "url = %s/api/devices\njson = {\"id\":\"v%d\",\"model\":\"valve\"}\n", url, $1
}' > requests
curl --silent --parallel --config requests > /dev/null 2>&1
expect 'The bus is full.' /api/devices --json '{"id": "extra", "model": "valve"}'
expect '9,999 of 10,000 devices' /
expect '"id":"v9999"' '/api/devices?only_old=true'

stop_server
