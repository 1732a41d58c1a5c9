#!/bin/sh
# flash.sh carries on a flash of its own image, and leaves any other alone.
set -e
. "$(dirname "$0")/helpers/commands.sh"
start_server
printf abcdefghij > file

# Starts a flash of `file` as 1.0.0 on the device $1, and sends it "abc". $2 takes the place of
# those bytes, and $3 of the file's size.
begin() {
  start_flash "$1" "$(image_json 1.0.0 file "$3")"
  number=$(sed 's/.*"number":\([0-9]*\).*/\1/' reply)
  api "/$1/flashes/$number/chunks/0?offset=0" --request PUT --data-binary "${2:-abc}" > /dev/null
}

# Expects flash.sh to refuse the version $2 and the file $3 for the device $1, and to change nothing.
expect_refusal() {
  api "/$1" > before
  flash_exits 1 "$@"
  api "/$1" | cmp - before
  has errors "flash $number " 'version 1.0.0'
  lacks requests /flashes
}

echo "a flash is resumed at its next byte and its next chunk number"
register valve-1
begin valve-1
CHUNK_SIZE=4 flash_exits 0 valve-1 1.0.0 file
has errors resuming
[ "$(grep -o 'chunks/[^ ]*' requests | paste -s -d ' ')" = 'chunks/1?offset=3 chunks/2?offset=7' ]
shows /valve-1/flashes/1 '"outcome":"verified"' '"chunks":3,'
shows /valve-1/flashes/2 not_found

echo "a flash of another version or checksum is left alone, until the printed command cancels it"
register valve-2
begin valve-2
printf abcdefghiX > other
expect_refusal valve-2 1.0.0 other
for version in 1.0.00.0 1.0.10 10.0.0 '1.0.*' 1.0.1; do expect_refusal valve-2 "$version" file; done
shows /valve-2/flashes/1 '"chunks":1,"received":3,'
sh -c "$(tail -n 1 errors)" > /dev/null 2>&1
shows /valve-2/flashes/1 '"outcome":"canceled"'
flash_exits 0 valve-2 1.0.1 file
lacks errors resuming
shows /valve-2/flashes/2 '"outcome":"verified"' '"version":"1.0.1"'

echo "it's the flash's image that counts, and not the one that the device is on"
begin valve-2
expect_refusal valve-2 1.0.1 file
flash_exits 0 valve-2 01.00.0 file
shows /valve-2/flashes/3 '"outcome":"verified"' '"chunks":2,'

echo "a flash of another size is left alone"
register flash  # This id is also a field's name.
begin flash abc 11
expect_refusal flash 1.0.0 file

echo "a flash that was rolled back starts over"
api /flash/detach --request POST > /dev/null
flash_exits 1 flash 1.0.0 file
has errors '"detached"'
api /flash/attach --request POST > /dev/null
flash_exits 0 flash 1.0.0 file
shows /flash/flashes/2 '"outcome":"verified"' '"chunks":1,'

echo "a resumed flash fails if its earlier bytes were wrong"
register valve-3
begin valve-3 abX
flash_exits 1 valve-3 1.0.0 file
shows /valve-3/flashes/1 '"outcome":"checksum_mismatch"'

echo "a flash that takes the place of the one being resumed gets none of its bytes"
begin valve-3
cat > before_chunk << END
curl --silent --request POST $URL/api/devices/valve-3/flashes/2/cancel
curl --silent $URL/api/devices/valve-3/flashes --json '$(image_json 2.0.0 other)'
curl --silent --request PUT --data-binary abc '$URL/api/devices/valve-3/flashes/3/chunks/0?offset=0'
END
flash_exits 1 valve-3 1.0.0 file
rm before_chunk
has errors not_in_progress
shows /valve-3/flashes/3 '"chunks":1,"received":3,'

echo "a binary file can be interrupted again and again, and resumed with chunks of any size"
register binary
head -c 1000000 /dev/urandom > random
echo '[ "$(grep -c chunks/ requests)" -lt 3 ]' > before_chunk
for size in 1 8192 99991; do CHUNK_SIZE=$size flash_exits 1 binary 1.0.0 random; done
rm before_chunk
shows /binary/flashes/1 '"chunks":6,"received":216368,'
CHUNK_SIZE=1048576 flash_exits 0 binary 1.0.0 random
shows /binary/flashes/1 '"outcome":"verified"' '"chunks":7,'

echo "of several runs that resume at once, one finishes"
register shared
begin shared
: > requests
# Each waits until all three have found the flash.
echo 'for _ in $(seq 300); do [ "$(grep -c chunks/ requests)" -ge 3 ] || sleep 0.1; done' > before_chunk
for size in 1 2 3; do
  { CHUNK_SIZE=$size spied_flash shared 1.0.0 file > /dev/null 2>&1 && echo "$size" >> finished; } &
  runs="${runs:-} $!"
done
wait $runs || true
[ "$(wc -l < finished)" -eq 1 ]
shows /shared/flashes/1 '"outcome":"verified"'
shows /shared/flashes/2 not_found
