# Runs flash.sh and publish.sh against the built server.
. "$(dirname "$0")/helpers/api.sh"

flash_script=$(dirname "$0")/../flash.sh
publish_script=$(dirname "$0")/../publish.sh

# flash.sh gets a curl that lists its calls in `requests`. If there's a script `before_chunk`, that
# runs before each chunk, and the chunk is lost if it fails.
mkdir spy
cat > spy/curl << END
#!/bin/sh
PATH='$PATH'
echo "\$*" >> requests
case \$* in */chunks/*) [ ! -e before_chunk ] || sh before_chunk > /dev/null < /dev/null || exit 7 ;; esac
exec curl "\$@"
END
chmod +x spy/curl

spied_flash() { PATH=$PWD/spy:$PATH "$flash_script" "$@"; }

# Runs flash.sh with all but the first argument, and expects it to exit with that one. What it says on
# standard error is left in the file `errors`.
flash_exits() {
  expected=$1 status=0
  shift
  : > requests
  spied_flash "$@" > /dev/null 2> errors || status=$?
  [ "$status" -eq "$expected" ] || { echo "flash.sh $* exited with $status: $(cat errors)"; exit 1; }
}

# Does the same for publish.sh, and leaves what it prints in `reply`.
publish_exits() {
  expected=$1 status=0
  shift
  "$publish_script" "$@" > reply 2> errors || status=$?
  [ "$status" -eq "$expected" ] || { echo "publish.sh $* exited with $status: $(cat errors)"; exit 1; }
}
