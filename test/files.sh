#!/bin/sh
# Whatever they're given as a file, flash.sh and publish.sh use its image or change nothing.
set -e
. "$(dirname "$0")/helpers/commands.sh"
start_server
printf abcdef > f

echo "a pipe is refused, and a flash that was cut off can still be continued"
register valve-1
start_flash valve-1 "$(image_json 1.0.0 f)"
api '/valve-1/flashes/1/chunks/0?offset=0' --request PUT --data-binary abcd > /dev/null
for action in detach attach; do api /valve-1/$action --request POST > /dev/null; done
cat f | flash_exits 1 valve-1 1.0.0 /dev/stdin
has errors "/dev/stdin isn't a regular file"
shows /valve-1 '"status":"idle"'
shows /valve-1/flashes/2 not_found
gets 'status 201' /api/devices/valve-1/flashes/1/continue --request POST
has reply '"received":4,'
flash_exits 0 valve-1 1.0.0 f
shows /valve-1/flashes/2 '"outcome":"verified"'

# Gives both commands the file $3, with a new model and device. They have to exit with $1, and to
# use the image of `f` if that's 0, or else change nothing. $2 says what their standard input is.
try_both() {
  id=kind-$((kinds += 1))
  register $id $id
  for command in flash_exits publish_exits; do
    case $2 in
      pipe) echo other | $command "$1" $id 1.0.0 "$3" ;;
      f) $command "$1" $id 1.0.0 "$3" < f ;;
    esac
  done
  curl --silent "$URL/api/models/$id/releases" > releases
  if [ "$1" -eq 0 ]; then
    has releases "$(image_json 1.0.0 f)"
    shows /$id '"status":"idle","image":'"$(image_json 1.0.0 f)"
  else
    has releases '"releases":[]'
    shows /$id/flashes/1 not_found
  fi
}

echo "a regular file is used, whatever its name"
for name in -f --help - 'a b' '*' 'a\nb' @f; do
  cp f "./$name"
  try_both 0 pipe "$name"
done
ln -s f link
try_both 0 pipe link
try_both 0 f /dev/stdin

echo "anything else changes nothing"
: > empty
mkfifo fifo
ln -s fifo to_fifo
ln -s absent to_absent
for name in /dev/stdin /dev/fd/0 fifo to_fifo /dev/null /dev/zero . absent to_absent ''; do
  try_both 1 pipe "$name"
  has errors "isn't a regular file"
done
try_both 1 pipe empty
