#!/bin/sh
# Flashes a file to a registered device, and succeeds only if the image is verified. If a flash of
# that image is in progress, this carries it on.
# URL is the tracker's address, CHUNK_SIZE is in bytes, and PAUSE is the seconds between chunks.
set -eu
[ $# -eq 3 ] || { echo "usage: $0 DEVICE VERSION FILE" >&2; exit 2; }
device=$1 version=$2 file=$3
. "$(dirname "$(readlink -f "$0")")/client.sh"
device_url=$api/devices/$device
chunk_size=${CHUNK_SIZE:-65536}

# Prints the field $1 of the JSON in $flash.
field() { echo "$flash" | sed "s/.*\"$1\":\"\{0,1\}\([^\",}]*\).*/\1/"; }

read_image "$version" "$file"

# On Linux, this still names the build that was read once another has been renamed over it.
[ ! -e /proc/self/fd/3 ] || file=/proc/self/fd/3

# This matches what follows the number in a flash of this image.
own_flash=',"image":'$image',"chunks":*,"received":*,"outcome":*}'

# The device's own image comes before its flash, and has fields with the same names.
flash=$(call 200 '{"id":"'"$device"'","model":*,"status":*,"flash":*}' "$device_url")
flash=${flash#*'"flash":'}

case $flash in
  'null}')
    flash=$(call 201 '{"number":*'"$own_flash" "$device_url/flashes" --json "$image")
    ;;
  '{"number":'*',"image":'"$image",*)
    echo "$device: resuming flash $(field number), which has $(field received) of $size bytes" >&2
    ;;
  '{"number":'*',"image":{"version":'*)
    echo "$device: flash $(field number) is in progress, of another image with version $(field version)" >&2
    echo "To cancel it, run:" >&2
    fail "  curl -X POST $device_url/flashes/$(field number)/cancel"
    ;;
  *) fail_as_not_tracker "it sent some other kind of device" ;;
esac

# Each chunk names this flash, so none can go into one that takes its place.
flash_number=$(field number) number=$(field chunks) offset=$(field received)
while [ "$offset" -lt "$size" ]; do
  sleep "${PAUSE:-0}"
  flash=$(tail -c "+$((offset + 1))" < "$file" 2> /dev/null | head -c "$chunk_size" |
    call 200 '{"number":'"$flash_number$own_flash" \
      "$device_url/flashes/$flash_number/chunks/$number?offset=$offset" \
      --request PUT --header 'content-type: application/octet-stream' --data-binary @-)
  number=$((number + 1)) offset=$((offset + chunk_size))
done

echo "$flash"
echo "$flash" | grep -q '"outcome":"verified"'
