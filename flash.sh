#!/bin/sh
# Flashes a file to a registered device, and succeeds only if the image is verified.
# URL is the tracker's address, CHUNK_SIZE is in bytes, and PAUSE is the seconds between chunks.
set -eu
[ $# -eq 3 ] || { echo "usage: $0 DEVICE VERSION FILE" >&2; exit 2; }
device=$1 version=$2 file=$3
flashes=${URL:-http://127.0.0.1:8080}/api/devices/$device/flashes
chunk_size=${CHUNK_SIZE:-65536}

call() { reply=$(curl --silent --show-error --fail-with-body "$@") || { echo "$reply" >&2; exit 1; }; echo "$reply"; }

size=$(wc -c < "$file")
sha256=$(sha256sum < "$file" | cut -d ' ' -f 1)
flash=$(call "$flashes" --json "{\"version\": \"$version\", \"size\": $size, \"sha256\": \"$sha256\"}")
flash_number=$(echo "$flash" | sed 's/.*"number":\([0-9]*\).*/\1/')

number=0
while [ $((number * chunk_size)) -lt "$size" ]; do
  sleep "${PAUSE:-0}"
  flash=$(dd if="$file" bs="$chunk_size" skip=$number count=1 2> /dev/null |
    call "$flashes/$flash_number/chunks/$number?offset=$((number * chunk_size))" \
      --request PUT --header 'content-type: application/octet-stream' --data-binary @-)
  number=$((number + 1))
done

echo "$flash"
echo "$flash" | grep -q '"outcome":"verified"'
