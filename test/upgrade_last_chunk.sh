#!/bin/sh
# Opens a data folder that the program wrote before flashes had a `last_chunk`. In it, valve-1 and
# valve-3 have each taken "abc" of `file` as 1.0.0, and valve-3's flash was then canceled.
set -e
. "$(dirname "$0")/helpers/commands.sh"
tar -xzf "$(dirname "$0")/old_data/before_last_chunk.tar.gz"
DATA=data start_server
printf abcdefghij > file

shows /valve-1/flashes/1 '"chunks":1,"received":3,' '"last_chunk":null' '"outcome":null'
shows /valve-3/flashes/1 '"chunks":1,"received":3,' '"last_chunk":null' '"outcome":"canceled"'
curl --silent "$URL/" "$URL/devices/valve-1" > pages
has pages '<td>Flashing 1.0.0: 30%</td>' '<p>30%: 3 of 10 bytes, in 1 chunk</p>'

CHUNK_SIZE=4 flash_exits 0 valve-1 1.0.0 file
shows /valve-1/flashes/1 '"chunks":3,' '"last_chunk":"2' '"outcome":"verified"'
shows /valve-1/flashes/2 not_found
