# Starts and stops the built server. `stet test --scripts` sets PROGRAM, PORT and URL, and runs each
# script in an empty folder, where the server keeps its data in data/.

# Returns once the server answers. It's stopped when the script ends.
start_server() {
  "$PROGRAM" > /dev/null 2>> server.log &
  server=$!
  trap 'kill $server 2> /dev/null || true' EXIT
  curl --silent --fail --retry 30 --retry-delay 1 --retry-connrefused "$URL/healthz" > /dev/null
}

# Asks the server to stop, and expects it to do so cleanly.
stop_server() {
  kill $server
  wait $server
}

kill_server() {
  kill -KILL $server
  wait $server 2> /dev/null || true
}
