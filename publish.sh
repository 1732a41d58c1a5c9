#!/bin/sh
# Publishes a file as a release of a model. URL is the tracker's address.
set -eu
[ $# -eq 3 ] || { echo "usage: $0 MODEL VERSION FILE" >&2; exit 2; }
model=$1 version=$2 file=$3

# The file is read twice, so a pipe would get the wrong checksum, and a release can't be corrected.
[ -f "$file" ] || { echo "$file isn't a regular file" >&2; exit 1; }
size=$(wc -c < "$file")
sha256=$(sha256sum < "$file" | cut -d ' ' -f 1)

reply=$(curl --silent --show-error --fail-with-body --globoff \
  "${URL:-http://127.0.0.1:8080}/api/models/$model/releases" \
  --json "{\"version\": \"$version\", \"size\": $size, \"sha256\": \"$sha256\"}") ||
  { echo "$reply" >&2; exit 1; }
echo "$reply"
