#!/bin/sh
# With memory full, a device that keeps coming loose leaves room to detach those that are flashing.
set -e
. "$(dirname "$0")/bulk.sh"

start 32M
expect 201 1 'devices - {"id":"loose","model":"valve"}'
expect 201 1000 'devices - {"id":"h@","model":"valve"}'
expect 201 1000 'devices - {"id":"v@","model":"valve"}'
expect 201 1000 "devices/v@/flashes - $image"
fill_history
repeat 6000 'devices/loose/attach -\ndevices/loose/detach loose@' | post_all > /dev/null
expect 200 1000 'devices/v@/detach unplug@'
