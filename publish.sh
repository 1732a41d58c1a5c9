#!/bin/sh
# Publishes a file as a release of a model. URL is the tracker's address.
set -eu
[ $# -eq 3 ] || { echo "usage: $0 MODEL VERSION FILE" >&2; exit 2; }
model=$1 version=$2 file=$3
. "$(dirname "$(readlink -f "$0")")/client.sh"

# The file is read twice, so a pipe would get the wrong checksum, and a release can't be corrected.
[ -f "$file" ] || fail "$file isn't a regular file"
read_image "$version" "$file"
call "$api/models/$model/releases" --json "$image"
