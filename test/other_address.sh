#!/bin/sh
# A write's first reply is given only to the address that made it.
set -e
. "$(dirname "$0")/helpers/api.sh"
start_server
register valve-1
printf abcdef > f

# Starts a flash with the key k, from the address $1, and expects the status $2.
start_from() {
  gets "status $2" /api/devices/valve-1/flashes --interface "$1" \
    --header 'Idempotency-Key: k' --json "$(image_json 1.0.0 f)"
}

start_from 127.0.0.1 201
mv reply first
start_from 127.0.0.2 409
has reply '"error":"unsure"'
start_from 127.0.0.1 201
cmp reply first
gets 'status 404' /api/devices/valve-1/flashes/2
