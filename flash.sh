#!/bin/sh
# Flashes a file to a registered device, and succeeds only if the image is verified. If a flash of
# that image is in progress, this carries it on.
# URL is the tracker's address, CHUNK_SIZE is in bytes, and PAUSE is the seconds between chunks.
set -eu
[ $# -eq 3 ] || { echo "usage: $0 DEVICE VERSION FILE" >&2; exit 2; }
device=$1 version=$2 file=$3
. "$(dirname "$(readlink -f "$0")")/client.sh"
device_url=$api/devices/$device
chunk_size=${CHUNK_SIZE:-65536}

# Prints the field $1 of the JSON in $flash.
field() { echo "$flash" | sed "s/.*\"$1\":\"\{0,1\}\([^\",}]*\).*/\1/"; }

# True if $flash is of this image. The tracker drops a version's leading zeros, as in 2027.01.07.
is_own_flash() {
  [ "$(field version)" = "$(printf '%s\n' "$version" | sed -E 's/(^|\.)0+([0-9])/\1\2/g')" ] &&
    [ "$(field size)" -eq "$size" ] && [ "$(field sha256)" = "$sha256" ]
}

read_image "$version" "$file"

# The device's own image comes before its flash, and has fields with the same names.
flash=$(call "$device_url")
flash=${flash#*'"flash":'}

if [ "$flash" = 'null}' ]; then
  flash=$(call "$device_url/flashes" --json "$image")
elif is_own_flash; then
  echo "$device: resuming flash $(field number), which has $(field received) of $size bytes" >&2
else
  echo "$device: flash $(field number) is in progress, of another image with version $(field version)" >&2
  echo "To cancel it, run:" >&2
  echo "  curl -X POST $device_url/flashes/$(field number)/cancel" >&2
  exit 1
fi

# Each chunk names this flash, so none can go into one that takes its place.
flash_number=$(field number) number=$(field chunks) offset=$(field received)
while [ "$offset" -lt "$size" ]; do
  sleep "${PAUSE:-0}"
  flash=$(tail -c "+$((offset + 1))" < "$file" 2> /dev/null | head -c "$chunk_size" |
    call "$device_url/flashes/$flash_number/chunks/$number?offset=$offset" \
      --request PUT --header 'content-type: application/octet-stream' --data-binary @-)
  number=$((number + 1)) offset=$((offset + chunk_size))
done

echo "$flash"
echo "$flash" | grep -q '"outcome":"verified"'
