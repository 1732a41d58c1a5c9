#!/bin/sh
# Given no file, flash.sh says how it's used, and changes nothing.
set -e
. "$(dirname "$0")/helpers/commands.sh"
start_server
register valve-1

flash_exits 2 valve-1 1.0.0
has errors "usage: $flash_script DEVICE VERSION FILE"
gets 'status 404' /api/devices/valve-1/flashes/1
