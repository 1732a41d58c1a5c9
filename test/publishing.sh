#!/bin/sh
# publish.sh publishes a file's image, and fails if that's refused.
set -e
. "$(dirname "$0")/helpers/commands.sh"
start_server
printf bbbbbb > b
printf xxxxxx > x

echo "a file is published with its size and its checksum"
publish_exits 0 valve 1.10.0 b
has reply '"model":"valve"' "$(image_json 1.10.0 b)"
curl --silent "$URL/api/models/valve/releases" > before
has before "$(cat reply)"

echo "a version that's taken is refused, whatever the file and however it's spelled"
for image in x b; do
  for version in 1.10.0 01.10.00; do
    publish_exits 1 valve "$version" "$image"
    has errors version_taken
  done
done

echo "a bad model, version or file publishes nothing"
: > empty
publish_exits 1 '{valve,pump}' 2.0.0 b
publish_exits 1 valve 2.0 b
for image in empty absent .; do publish_exits 1 valve 2.0.0 "$image"; done
cat b | publish_exits 1 valve 2.0.0 /dev/stdin
publish_exits 2 valve 2.0.0
curl --silent "$URL/api/models/valve/releases" | cmp - before

echo "both commands can be run through a link"
ln -s "$publish_script" "$flash_script" .
./publish.sh valve 2.0.0 b > /dev/null
register valve-1
./flash.sh valve-1 2.0.0 b > /dev/null
