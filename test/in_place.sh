#!/bin/sh
# Tests that a refresh leaves alone what hasn't changed.
set -e
. "$(dirname "$0")/helpers/nodejs.sh"
nodejs "$(dirname "$0")/in_place.mjs"
