#!/bin/sh
# One address may send a key with each of its writes, as a tool that updates the whole bus does.
set -e
. "$(dirname "$0")/helpers/bulk.sh"

STET_MEMORY=1G start_server
all_get 201 1000 'devices - {"id":"v@","model":"valve"}'

# This is past the library's default, of 100,000 keys a day.
for round in $(seq 101); do all_get 200 1000 "devices/v@/attach key$round-@"; done
all_get 201 1000 "devices/v@/flashes start@ $image"
all_get 200 1000 'devices/v@/detach unplug@'
