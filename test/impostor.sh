#!/bin/sh
# Runs both commands at an address that isn't the tracker's.
set -e
. "$(dirname "$0")/helpers/nodejs.sh"
. "$(dirname "$0")/helpers/server.sh"
start_server
nodejs "$(dirname "$0")/impostor.mjs"
