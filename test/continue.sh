#!/bin/sh
# flash.sh resumes a flash that has been continued, and never continues one itself.
set -e
. "$(dirname "$0")/helpers/commands.sh"
start_server
printf aaaa > a
printf abcdef > f

# Flashes the file $2 to the device $1 as 1.1.0, until its plug comes loose after $3 more chunks.
# Then plugs it in again.
cut_off() {
  cat > before_chunk << END
[ "\$(grep -c chunks/ requests)" -le $3 ] || curl --silent --request POST $URL/api/devices/$1/detach
END
  flash_exits 1 "$1" 1.1.0 "$2"
  rm before_chunk
  api "/$1/attach" --request POST > /dev/null
}

continue_flash() { api "/$1/flashes/$2/continue" --request POST > /dev/null; }
chunks_sent() { grep -o 'flashes/[0-9]*/chunks/[^ ]*' requests | paste -s -d ' '; }

for id in valve-1 valve-2 valve-3; do
  register $id
  flash_exits 0 $id 1.0.0 a
done

echo "a continued flash is resumed"
CHUNK_SIZE=2 cut_off valve-1 f 2
continue_flash valve-1 2
flash_exits 0 valve-1 1.1.0 f
has errors 'resuming flash 3, which has 4 of 6 bytes'
[ "$(chunks_sent)" = 'flashes/3/chunks/2?offset=4' ]

echo "a flash that wasn't continued starts from the first byte"
CHUNK_SIZE=2 cut_off valve-2 f 2
shows /valve-2/flashes/2 '"chunks":2,"received":4,' '"outcome":"detached"'
flash_exits 0 valve-2 1.1.0 f
lacks errors resuming
[ "$(chunks_sent)" = 'flashes/3/chunks/0?offset=0' ]

echo "a device with a loose plug gets to the end of a large image"
head -c 1000000 /dev/urandom > random
CHUNK_SIZE=65536 cut_off valve-3 random 14
shows /valve-3/flashes/2 '"received":917504,'
for number in 2 3 4; do
  continue_flash valve-3 $number
  CHUNK_SIZE=9973 cut_off valve-3 random 2
done
shows /valve-3 '"status":"idle","image":{"version":"1.0.0"'
continue_flash valve-3 5
flash_exits 0 valve-3 1.1.0 random
[ "$(chunks_sent)" = 'flashes/6/chunks/20?offset=977342' ]
