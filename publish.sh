#!/bin/sh
# Publishes a file as a release of a model. URL is the tracker's address.
set -eu
[ $# -eq 3 ] || { echo "usage: $0 MODEL VERSION FILE" >&2; exit 2; }
model=$1 version=$2 file=$3
. "$(dirname "$(readlink -f "$0")")/client.sh"

read_image "$version" "$file"
call 201 '{"model":"'"$model"'","image":'"$image"',"published":*}' \
  "$api/models/$model/releases" --json "$image"
