#!/bin/sh
# Flashes a file to a registered device, and succeeds only if the image is verified. If a flash of
# that image is in progress, this resumes it.
# URL is the tracker's address, CHUNK_SIZE is in bytes, and PAUSE is the seconds between chunks.
set -eu
[ $# -eq 3 ] || { echo "usage: $0 DEVICE VERSION FILE" >&2; exit 2; }
device=$1 version=$2 file=$3
. "$(dirname "$(readlink -f "$0")")/client.sh"
device_url=$api/devices/$device
chunk_size=${CHUNK_SIZE:-65536}

# Prints the field $1 of the JSON in $flash.
flash_field() { echo "$flash" | sed "s/.*\"$1\":\"\{0,1\}\([^\",}]*\).*/\1/"; }

# This is `call`, for a reply that has to be a flash of this image. $2 is its number, or * for any.
call_for_flash() {
  wanted_status=$1
  flash_pattern='{"number":'$2',"image":'$image',"chunks":*,"received":*,"outcome":*}'
  shift 2
  call "$wanted_status" "$flash_pattern" "$@"
}

read_image "$version" "$file"

# On Linux, this still names the build that was read once another has been renamed over it.
[ ! -e /proc/self/fd/3 ] || file=/proc/self/fd/3

# A device's last field is its flash in progress, or null. That has to be cut out, since the device's
# own image has fields with the same names.
device_reply=$(call 200 '{"id":"'"$device"'","model":*,"status":*,"flash":*}' "$device_url")
device_fields=${device_reply%'}'}
flash=${device_fields#*'"flash":'}

case $flash in
  null)
    flash=$(call_for_flash 201 '*' "$device_url/flashes" --json "$image")
    flash_number=$(flash_field number)
    ;;
  '{"number":'*',"image":'"$image",*)
    flash_number=$(flash_field number)
    echo "$device: resuming flash $flash_number, which has $(flash_field received) of $size bytes" >&2
    ;;
  '{"number":'*',"image":{"version":'*)
    flash_number=$(flash_field number) other_version=$(flash_field version)
    echo "$device: flash $flash_number is in progress, of another image with version $other_version" >&2
    echo "To cancel it, run:" >&2
    fail "  curl -X POST $device_url/flashes/$flash_number/cancel"
    ;;
  *) fail_as_not_tracker "it sent some other kind of device" ;;
esac

# Each chunk names this flash, so none can go into one that takes its place.
chunk_number=$(flash_field chunks) offset=$(flash_field received)
while [ "$offset" -lt "$size" ]; do
  sleep "${PAUSE:-0}"
  flash=$(tail -c "+$((offset + 1))" < "$file" 2> /dev/null | head -c "$chunk_size" |
    call_for_flash 200 "$flash_number" \
      "$device_url/flashes/$flash_number/chunks/$chunk_number?offset=$offset" \
      --request PUT --header 'content-type: application/octet-stream' --data-binary @-)
  chunk_number=$((chunk_number + 1)) offset=$((offset + chunk_size))
done

echo "$flash"
echo "$flash" | grep -q '"outcome":"verified"'
