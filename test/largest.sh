#!/bin/sh
# Runs the built server on real sockets and files, with the largest chunks, image and bus.
set -e
. "$(dirname "$0")/helpers/bulk.sh"
. "$(dirname "$0")/helpers/commands.sh"
start_server

gets 'status 201' /api/devices --json '{"id": "v1", "model": "valve"}'

echo "sha256sum and the server agree on 32 of the largest chunks and a bit more"
head -c $((32 * 1048576 + 77)) /dev/urandom > large
CHUNK_SIZE=1048576 flash_exits 0 v1 1.0.0 large

echo "a flash of the largest size is announced to its page, and outlasts a kill"
gets 'status 201' /api/devices/v1/flashes --json "$(image_json 2.0.0 large $((1 << 56)))"
chunk='/api/devices/v1/flashes/2/chunks/0?offset=0'
head -c 1048577 large > too_large
gets 'status 413' "$chunk" --upload-file too_large
gets 'status 200' "$chunk" --request PUT --data-binary abc
curl --silent --no-buffer --max-time 2 "$URL/devices/v1/events" | grep -q 'event: *changed'
kill_server
start_server
gets '0%: 3 of 72,057,594,037,927,936 bytes' /devices/v1
gets "$(checksum large)" /api/devices/v1/detach --request POST
gets 'Rolled back to 1.0.0: detached' /devices/v1
gets 'status 200' /api/devices/v1/attach --request POST
gets 'status 201' /api/devices/v1/flashes/2/continue --request POST
gets '0%: 3 of 72,057,594,037,927,936 bytes' /devices/v1

echo "a full bus is shown and listed"
all_get 201 9999 'devices - {"id":"other@","model":"valve"}'
gets 'The bus is full.' /api/devices --json '{"id": "extra", "model": "valve"}'
gets '9,999 of 10,000 devices' /
gets '"id":"other9999"' '/api/devices?only_old=true'

stop_server
