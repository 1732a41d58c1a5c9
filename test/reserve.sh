#!/bin/sh
# With memory full, devices that keep coming loose leave room to detach those that are flashing.
set -e
. "$(dirname "$0")/helpers/bulk.sh"

STET_MEMORY=64M start_server
all_get 201 1000 'devices - {"id":"loose@","model":"valve"}'
all_get 201 1000 'devices - {"id":"h@","model":"valve"}'
all_get 201 1000 'devices - {"id":"v@","model":"valve"}'
all_get 201 1000 "devices/v@/flashes - $image"

# Writes that have keys go on until there's next to no room for any others.
fill_keys
fill_history
[ "$flash" -le 5 ] || { echo "keys were refused with room for ${flash},000 more flashes"; exit 1; }

for round in $(seq 12); do
  all_get 200 1000 "devices/loose@/detach loose$round-@"
  all_get 200 1000 'devices/loose@/attach -'
done
all_get 200 1000 'devices/v@/detach unplug@'
