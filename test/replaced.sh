#!/bin/sh
# If their file is replaced as they run, flash.sh and publish.sh declare one build, or change nothing.
set -e
. "$(dirname "$0")/helpers/commands.sh"
start_server

# Lists the sizes and checksums of the files old and new, as the tracker writes them.
list_builds() {
  for build in old new; do image_json any $build | grep -o '"size".*"'; done > builds
}

expect_a_build() { grep -qFf builds reply || { echo "this is neither build: $(cat reply)"; exit 1; }; }

# Publishes fw as the version $2 of the model $1. It may exit with 1, if it has published nothing.
try_publish() {
  status=0
  "$publish_script" "$1" "$2" fw > /dev/null 2> errors || status=$?
  curl --silent --fail "$URL/api/models/$1/releases" > releases
  if grep -o "\"version\":\"$2\"[^}]*" releases > reply; then
    expect_a_build
    [ $status -eq 0 ]
  else
    [ $status -eq 1 ]
  fi
}

# Flashes fw to the new device $1. It may exit with 1, if its flash isn't verified.
try_flash() {
  register "$1" pump
  status=0
  "$flash_script" "$1" 1.0.0 fw > /dev/null 2> errors || status=$?
  curl --silent "$URL/api/devices/$1/flashes/1" > reply
  grep -q not_found reply || expect_a_build
  if grep -q '"outcome":"verified"' reply; then [ $status -eq 0 ]; else [ $status -eq 1 ]; fi
}

echo "two builds are renamed over the file in turn, every 20 ms"
head -c 100000 /dev/urandom > old
head -c 120000 /dev/urandom > new
list_builds
cp old fw
until [ -e stop ]; do
  for build in new old; do cp $build next && mv next fw && sleep 0.02; done
done &
renamer=$!
trap 'kill $server; [ -e stop ] || kill $renamer' EXIT
for count in $(seq 0 99); do try_publish valve 1.0.$count; done
for count in $(seq 0 99); do try_flash pump-$count; done
: > stop
wait $renamer
has releases '"target":"1.0.'
shows '' '"status":"idle","image":{'

echo "a flash that has started gets no bytes of the next build"
printf abcdef > fw
printf 0123456789 > next
echo '[ ! -e next ] || mv next fw' > before_chunk
register valve-1 other
CHUNK_SIZE=2 flash_exits 0 valve-1 1.0.0 fw
rm before_chunk

echo "a file that can't be read to its end isn't taken for a shorter build"
mkdir broken
printf '#!/bin/sh\nhead -c 3 | %s "$@"\nexit 1\n' "$(command -v tee)" > broken/tee
chmod +x broken/tee
(PATH=$PWD/broken:$PATH publish_exits 1 broken 1.0.0 fw)
has errors "fw couldn't be read"

# Each of these tools is counted as it starts, and the script `change` runs just before number $MOMENT.
# So the file changes at every point of a command in turn, whichever way that reads it.
mkdir tools
cat > tools/tool << END
#!/bin/sh
PATH='$PATH'
count=1
until mkdir started/\$count 2> /dev/null; do count=\$((count + 1)); done
[ \$count -ne "\$MOMENT" ] || sh change
exec "\${0##*/}" "\$@"
END
chmod +x tools/tool
for tool in cat cp curl dd head sha256sum stat tail tee wc; do ln -s tool tools/$tool; done
for script in "$flash_script" "$publish_script"; do
  printf '#!/bin/sh\nPATH=%s/tools:$PATH exec "%s" "$@"\n' "$PWD" "$script" > "${script##*/}"
  chmod +x "${script##*/}"
done
flash_script=./flash.sh publish_script=./publish.sh

# Has the command $3 turn the bytes $1 into $2, at each moment of both commands.
try_each_moment() {
  echo "at any moment: $3, from $1 to $2"
  printf "$1" > old
  printf "$2" > new
  list_builds
  echo "$3" > change
  for command in try_publish try_flash; do
    export MOMENT=0 CHUNK_SIZE=4
    while [ $MOMENT -eq 0 ] || [ -e started/$MOMENT ]; do
      MOMENT=$((MOMENT + 1)) runs=$((runs + 1))
      rm -rf started
      mkdir started
      cp old fw
      cp new next
      $command run-$runs 1.0.0
    done
    [ $status -eq 0 ]  # This last run ended before its moment came.
  done
}

try_each_moment abcdef 0123456789 'mv next fw'
try_each_moment abcdef 012 'mv next fw'
try_each_moment abcdef 012345 'mv next fw'
try_each_moment abcdef abcdef 'rm fw'
try_each_moment abcdef abcdefghij 'printf ghij >> fw'
try_each_moment abcdef abc 'truncate --size 3 fw'
