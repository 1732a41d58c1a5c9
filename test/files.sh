#!/bin/sh
# Whatever they're given as a file, flash.sh and publish.sh use its image or change nothing.
set -e
. "$(dirname "$0")/flashing.sh"
start
printf abcdef > f

echo "a pipe is refused, and a flash that was cut off can still be continued"
register valve-1
api /valve-1/flashes --json "{\"version\": \"1.0.0\", \"size\": 6, \"sha256\": \"$(checksum f)\"}" > /dev/null
api '/valve-1/flashes/1/chunks/0?offset=0' --request PUT --data-binary abcd > /dev/null
for action in detach attach; do api /valve-1/$action --request POST > /dev/null; done
cat f | run 1 valve-1 1.0.0 /dev/stdin
has errors "/dev/stdin isn't a regular file"
shows /valve-1 '"status":"idle"'
shows /valve-1/flashes/2 not_found
api /valve-1/flashes/1/continue --request POST --write-out ' status %{http_code}' > reply
has reply '"received":4,' 'status 201'
run 0 valve-1 1.0.0 f
shows /valve-1/flashes/2 '"outcome":"verified"'
