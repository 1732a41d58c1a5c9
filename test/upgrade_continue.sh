#!/bin/sh
# Opens a data folder that the program wrote before a flash could be continued. In it, valve-1 is on
# "aaaa" as 1.0.0, and was detached when its flash 2 had taken "ab" and "cd", of "abcdef" as 1.1.0.
set -e
. "$(dirname "$0")/helpers/commands.sh"
tar -xzf "$(dirname "$0")/old_data/before_continue.tar.gz"
DATA=data start_server

api /valve-1/attach --request POST > /dev/null
api /valve-1/flashes/2/continue --request POST > reply
has reply '"number":3,' '"chunks":2,"received":4,' '"last_chunk":null'
shows /valve-1 '"status":"flashing","image":{"version":"1.0.0"'

api '/valve-1/flashes/3/chunks/2?offset=4' --request PUT --data-binary ef > reply
has reply '"outcome":"verified"'
shows /valve-1 '"status":"idle","image":{"version":"1.1.0"'
