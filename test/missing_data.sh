#!/bin/sh
# Without its data folder the tracker starts with an empty bus, unless DATA_THERE=1 is set.
set -e
. "$(dirname "$0")/helpers/api.sh"
start_server
register valve-1
stop_server
mv data moved

echo "with DATA_THERE=1, it refuses to start"
status=0
DATA_THERE=1 timeout 60 "$PROGRAM" > /dev/null 2>> server.log || status=$?
[ $status -eq 2 ] || { echo "it exited with $status"; exit 1; }

echo "with the folder back, it starts and has its device"
mv moved data
DATA_THERE=1 start_server
gets 'status 200' /api/devices/valve-1
stop_server

echo "without that setting, it starts with no devices"
mv data moved
start_server
shows '' '{"devices":[]}'
