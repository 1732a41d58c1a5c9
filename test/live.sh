#!/bin/sh
# Runs the pages' script against the built server.
set -e
. "$(dirname "$0")/helpers/nodejs.sh"
. "$(dirname "$0")/helpers/server.sh"
start_server
nodejs "$(dirname "$0")/live.mjs"
nodejs "$(dirname "$0")/out_of_date.mjs"
