# Helpers for the scripts that run flash.sh or publish.sh against the built server.
. "$(dirname "$0")/helpers/server.sh"

flash_script=$(dirname "$0")/../flash.sh
publish_script=$(dirname "$0")/../publish.sh
printf abcdefghij > file

# Calls the path $1, below /api/devices, with any further arguments.
api() {
  path=$1
  shift
  curl --silent --show-error --fail-with-body "$URL/api/devices$path" "$@"
}

checksum() { sha256sum < "$1" | cut -d ' ' -f 1; }

# Registers the device $1, as a valve or else as the model $2.
register() { api '' --json "{\"id\": \"$1\", \"model\": \"${2:-valve}\"}" > /dev/null; }

# Expects the file $1 to contain each of the other arguments.
has() {
  name=$1
  shift
  for wanted; do
    grep -qF "$wanted" "$name" || { echo "expected $wanted in $(cat "$name")"; exit 1; }
  done
}

lacks() { ! grep -qF "$2" "$1" || { echo "expected no $2 in $(cat "$1")"; exit 1; }; }

# Expects the reply for the path $1, below /api/devices, to contain each of the other arguments.
shows() {
  curl --silent "$URL/api/devices$1" > reply
  shift
  has reply "$@"
}

# flash.sh gets a curl that lists its calls in `requests`. If there's a script `before_chunk`, that
# runs before each chunk, and the chunk is lost if it fails.
mkdir spy
cat > spy/curl << END
#!/bin/sh
PATH='$PATH'
echo "\$*" >> requests
case \$* in */chunks/*) [ ! -e before_chunk ] || sh before_chunk > /dev/null < /dev/null || exit 7 ;; esac
exec curl "\$@"
END
chmod +x spy/curl

flash() { PATH=$PWD/spy:$PATH "$flash_script" "$@"; }

# Runs flash.sh with all but the first argument, and expects it to exit with that one.
run() {
  expected=$1 status=0
  shift
  : > requests
  flash "$@" > /dev/null 2> errors || status=$?
  [ "$status" -eq "$expected" ] || { echo "flash.sh $* exited with $status: $(cat errors)"; exit 1; }
}

# Runs publish.sh with all but the first argument, and expects it to exit with that one.
publish() {
  expected=$1 status=0
  shift
  "$publish_script" "$@" > reply 2> errors || status=$?
  [ "$status" -eq "$expected" ] || { echo "publish.sh $* exited with $status: $(cat errors)"; exit 1; }
}
