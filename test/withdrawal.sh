#!/bin/sh
# One withdrawal rolls back a full bus, all together or not at all, even if the server is killed.
set -e
. "$(dirname "$0")/helpers/bulk.sh"
export DATA=data

# The longest names make the slowest withdrawal.
model=$(printf '%064d' 0) id=$(printf '%059d' 0)
release=$URL/api/models/$model/releases

# Prints how many releases are withdrawn, and how many devices are flashing and are idle.
count() {
  curl --silent --fail "$release" "$URL/api/devices" > state
  for word in '"withdrawn":"' '"status":"flashing"' '"status":"idle"'; do
    grep -o "$word" state | wc -l
  done | paste -s -d ' '
}

STET_MEMORY=1G start_server
all_get 201 10000 "devices - {\"id\":\"$id@\",\"model\":\"$model\"}"
all_get 201 1 "models/$model/releases - $image"
all_get 201 10000 "devices/$id@/flashes - $image"
all_get 200 10000 "devices/$id@/flashes/1/chunks/0?offset=0 - abc"
curl --silent "$URL/models/$model" | grep -qF '<td>0</td><td>10,000</td>'
kill_server
mv data flashing

# The last of these isn't cut short.
for delay in 0.01 0.05 0.1 0.15 0.2 0.3 none; do
  rm -rf data
  cp -R flashing data
  STET_MEMORY=1G start_server
  curl --silent --request POST --output /dev/null --write-out '%{http_code}' "$release/1.0.0/withdraw" > status &
  request=$!
  if [ $delay = none ]; then wait $request; else sleep $delay; fi
  kill_server
  wait $request || true

  STET_MEMORY=1G start_server
  result="$(cat status): $(count)"
  echo "killed after $delay: $result"
  case $delay:$result in
    *':200: 1 0 10000' | 0*':000: 1 0 10000' | 0*':000: 0 10000 0') ;;
    *) exit 1 ;;
  esac
  [ $delay = none ] || kill_server
done

curl --silent "$URL/devices/${id}10000" | grep -qF 'Rolled back to no firmware: release withdrawn'
curl --silent "$URL/models/$model" | grep -qF '<td>0</td><td>0</td>'
