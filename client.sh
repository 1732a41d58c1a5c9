# What flash.sh and publish.sh share. URL is the tracker's address.

address=${URL:-http://127.0.0.1:8080}
api=$(printf '%s\n' "$address" | sed 's|/*$||')/api

fail() { printf '%s\n' "$1" >&2; exit 1; }

# Sets `size` and `sha256` to those of the file $2, and `image` to its JSON as the version $1.
read_image() {
  [ -f "$2" ] || fail "$2 isn't a regular file"
  size=$(wc -c < "$2")
  sha256=$(sha256sum < "$2" | cut -d ' ' -f 1)
  image="{\"version\": \"$1\", \"size\": $size, \"sha256\": \"$sha256\"}"
}

# Passes its arguments to curl, and prints the reply.
call() {
  reply=$(curl --silent --show-error --fail-with-body --globoff "$@") || fail "$reply"
  printf '%s\n' "$reply"
}
