#!/bin/sh
# A full bus takes no more devices, and goes on working for those that it has.
set -e
. "$(dirname "$0")/helpers/bulk.sh"
. "$(dirname "$0")/helpers/commands.sh"
start_server
all_get 201 10000 'devices - {"id":"valve-@","model":"valve"}'

gets 'status 409' /api/devices --json '{"id": "extra", "model": "valve"}'
has reply '{"error":"conflict","message":"The bus is full."}'
gets 'status 409' /api/devices --json '{"id": "valve-1", "model": "valve"}'
has reply '"error":"id_taken"'

printf abcdef > f
flash_exits 0 valve-1 1.0.0 f
shows /valve-1 '"status":"idle","image":'"$(image_json 1.0.0 f)"
