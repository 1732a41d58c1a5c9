# Calls the built server, and checks its replies.
. "$(dirname "$0")/helpers/server.sh"

# Expects the file $1 to contain each of the other arguments.
has() {
  name=$1
  shift
  for wanted; do
    grep -qF "$wanted" "$name" || { echo "expected $wanted in $(head -c 2000 "$name")"; exit 1; }
  done
}

lacks() { ! grep -qF "$2" "$1" || { echo "expected no $2 in $(cat "$1")"; exit 1; }; }

# Calls the path $2, with any further arguments for curl, and expects the reply or its status to contain
# $1. They're left in the file `reply`, which ends as in "status 200".
gets() {
  answer=$1 path=$2
  shift 2
  curl --silent --write-out ' status %{http_code}' "$URL$path" "$@" > reply
  has reply "$answer"
}

# Expects the reply for the path $1, below /api/devices, to contain each of the other arguments.
shows() {
  curl --silent "$URL/api/devices$1" > reply
  shift
  has reply "$@"
}

# Calls the path $1, below /api/devices, with any further arguments for curl. It prints the reply, and
# fails if that's a refusal.
api() {
  path=$1
  shift
  curl --silent --show-error --fail-with-body "$URL/api/devices$path" "$@"
}

checksum() { sha256sum < "$1" | cut -d ' ' -f 1; }

# Prints the image of the file $2 as the version $1, as the tracker writes it. $3 takes the place of
# the file's size.
image_json() {
  printf '{"version":"%s","size":%d,"sha256":"%s"}' "$1" "${3:-$(wc -c < "$2")}" "$(checksum "$2")"
}

# Registers the device $1, as a valve or else as the model $2.
register() { api '' --json "{\"id\": \"$1\", \"model\": \"${2:-valve}\"}" > /dev/null; }

# Starts a flash of the image $2 on the device $1, and leaves it in the file `reply`.
start_flash() { api "/$1/flashes" --json "$2" > reply; }
