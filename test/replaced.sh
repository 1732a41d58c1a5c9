#!/bin/sh
# If their file is replaced as they run, flash.sh and publish.sh declare one build, or change nothing.
set -e
. "$(dirname "$0")/flashing.sh"
start

# Lists the sizes and checksums of the files old and new, as the tracker writes them.
list_builds() {
  for build in old new; do echo "\"size\":$(wc -c < $build),\"sha256\":\"$(checksum $build)\""; done > builds
}

expect_a_build() { grep -qFf builds reply || { echo "this is neither build: $(cat reply)"; exit 1; }; }

# Publishes fw as the version $2 of the model $1. It may exit with 1, if it has published nothing.
try_publish() {
  status=0
  "$publish_script" "$1" "$2" fw > /dev/null 2> errors || status=$?
  curl --silent --fail "$URL/api/models/$1/releases" > releases
  if grep -o "\"version\":\"$2\"[^}]*" releases > reply; then
    expect_a_build
    [ $status -eq 0 ]
  else
    [ $status -eq 1 ]
  fi
}

# Flashes fw to the new device $1. It may exit with 1, if its flash isn't verified.
try_flash() {
  register "$1" pump
  status=0
  "$flash_script" "$1" 1.0.0 fw > /dev/null 2> errors || status=$?
  curl --silent "$URL/api/devices/$1/flashes/1" > reply
  grep -q not_found reply || expect_a_build
  if grep -q '"outcome":"verified"' reply; then [ $status -eq 0 ]; else [ $status -eq 1 ]; fi
}

echo "two builds are renamed over the file in turn, every 20 ms"
head -c 100000 /dev/urandom > old
head -c 120000 /dev/urandom > new
list_builds
cp old fw
while kill -0 $server 2> /dev/null && [ ! -e stop ]; do
  for build in new old; do cp $build next && mv next fw && sleep 0.02; done
done &
renamer=$!
for count in $(seq 0 99); do try_publish valve 1.0.$count; done
for count in $(seq 0 99); do try_flash pump-$count; done
: > stop
wait $renamer
has releases '"target":"1.0.'
shows '' '"status":"idle","image":{'
