#!/bin/sh
# Runs the pages' script against the built server. It needs Node.js 20 or later, as `nodejs`.
set -e
command -v nodejs > /dev/null || { echo "nodejs isn't installed" > "$SKIP_FILE"; exit 0; }

"$PROGRAM" > /dev/null 2> server.log &
server=$!
trap 'kill $server 2> /dev/null || true' EXIT
curl --silent --fail --retry 30 --retry-delay 1 --retry-connrefused "$URL/healthz" > /dev/null
nodejs "$(dirname "$0")/live.mjs"
nodejs "$(dirname "$0")/out_of_date.mjs"
