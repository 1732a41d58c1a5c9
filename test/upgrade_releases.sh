#!/bin/sh
# Opens a data folder that the program wrote before there were releases. In it, valve-1 is on `a` as
# 1.9.0, and valve-2 has taken three bytes of `b` as 1.10.0. valve-3 and pump-1 have no firmware.
set -e
. "$(dirname "$0")/helpers/commands.sh"
tar -xzf "$(dirname "$0")/old_data/before_releases.tar.gz"
DATA=data start_server
printf aaaa > a
printf bbbbbb > b

curl --silent "$URL/api/models/valve/releases" > reply
has reply '{"target":null,"releases":[]}'
shows '' '"flash":null},"newest":"1.9.0","is_old":false,"standing":"up_to_date"'

publish_exits 0 valve 1.9.0 a
publish_exits 0 valve 1.10.0 b
shows '' '"flash":null},"newest":"1.10.0","is_old":true,"standing":"old"'
shows /valve-2/flashes/1 '"received":3,' '"outcome":null'

curl --silent --fail --request POST "$URL/api/models/valve/releases/1.10.0/withdraw" > /dev/null
shows /valve-2/flashes/1 '"received":3,' '"outcome":"withdrawn"'
shows /valve-2 '"status":"idle","image":null'

# flash.sh can't pick that flash up again, and can flash the release that's left.
flash_exits 1 valve-2 1.10.0 b
has errors '"withdrawn"'
flash_exits 0 valve-2 1.9.0 a
