# What flash.sh and publish.sh share. URL is the tracker's address.
#
# They read replies with shell patterns and not as JSON, so they depend on the order of the fields in
# src/api.stet and src/image.stet.

address=${URL:-http://127.0.0.1:8080}
api=$(printf '%s\n' "$address" | sed 's|/*$||')/api

fail() { printf '%s\n' "$1" >&2; exit 1; }

# This may end up in a build job's log, so it leaves out any password.
fail_as_not_tracker() {
  fail "$(printf '%s\n' "$address" | sed -E 's|^([^/]*//)?[^/]*@|\1|') didn't answer as the tracker: $1"
}

# Prints the checksum of its input, and then the size. A file can change between two reads, so one
# read goes to both tools. If it breaks off, this prints "failed" first.
#
# Descriptor 5 is the pipe to wc, which carries tee's second copy of the bytes. Descriptor 4 is this
# function's own output, which carries the checksum and "failed" past wc.
measure() {
  { { tee /dev/fd/5 || echo failed >&4; } | sha256sum >&4; } 5>&1 | wc -c
} 4>&1

# Opens the file $2 as descriptor 3, and sets `size` to its size and `image` to its JSON as the version
# $1. That's written as the tracker writes it, which drops leading zeros, as in 2027.01.07.
read_image() {
  [ -f "$2" ] || fail "$2 isn't a regular file"
  command exec 3< "$2" || exit 1
  measured=$(measure <&3)
  sha256=${measured%% *} size=${measured##*[!0-9]}
  [ ${#sha256} -eq 64 ] || fail "$2 couldn't be read"
  image=$(printf '{"version":"%s","size":%d,"sha256":"%s"}' \
    "$(printf '%s\n' "$1" | sed -E 's/(^|\.)0+([0-9])/\1\2/g')" "$size" "$sha256")
}

# Passes all but its first two arguments to curl, and prints the reply. Anything may be answering at
# the address, so this fails unless the status is $1 and the reply matches the pattern $2.
call() {
  wanted_pattern="$1 $2"
  shift 2
  answer=$(curl --silent --show-error --fail-with-body --globoff --no-location \
    --write-out ' %{http_code}' "$@") || true
  reply=${answer% *} status=${answer##* }

  case "$status $reply" in
    $wanted_pattern) printf '%s\n' "$reply" ;;
    000*) fail_as_not_tracker "there was no reply" ;;
    # The tracker asks nobody to sign in and isn't a gateway, however like its own these look.
    40[137]* | 502*) fail_as_not_tracker "it sent status $status" ;;
    [45]??' {"error":"'*'","message":"'*'"}') fail "$reply" ;;
    *) fail_as_not_tracker "it sent some other reply, with status $status" ;;
  esac
}
