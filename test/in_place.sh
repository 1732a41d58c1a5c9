#!/bin/sh
# Tests that a refresh leaves alone what hasn't changed. It needs Node.js 20 or later, as `nodejs`.
set -e
command -v nodejs > /dev/null || { echo "nodejs isn't installed" > "$SKIP_FILE"; exit 0; }
nodejs "$(dirname "$0")/in_place.mjs"
