# Sends the built server enough writes to reach the store's limits.
. "$(dirname "$0")/helpers/api.sh"

# Prints the line $2 for each number from 1 to $1, which takes the place of each @.
repeat() { seq "$1" | awk -v line="$2" '{ text = line; gsub("@", $1, text); print text }'; }

# Posts each line of "PATH KEY JSON", where - is no key, and prints the statuses that came back.
# A chunk is put instead, and JSON is its bytes. It sends 16 at a time, since a small server sheds
# load past 32.
post_all() {
  awk -v url="$URL" '{
    if (NR > 1) print "next"
    printf "url = %s/api/%s\nrequest = %s\n", url, $1, ($1 ~ "/chunks/" ? "PUT" : "POST")
    if ($2 != "-") printf "header = idempotency-key:%s\n", $2
    if ($3 != "") printf "json = %s\n", $3
    print "output = /dev/null\nwrite-out = \"%{http_code}\\n\""
  }' | curl --no-progress-meter --parallel --parallel-max 16 --config - | sort -u | paste -s -d ' '
}

# Expects every one of the requests that `repeat $2 $3` lists to get the status $1.
all_get() {
  statuses=$(repeat "$2" "$3" | post_all)
  [ "$statuses" = "$1" ] || { echo "$3: expected $1, and got $statuses"; exit 1; }
}

printf abcd > firmware
image=$(image_json 1.0.0 firmware)

# True if the requests that `repeat 1000 $2` lists all get the status $1, and false if one gets 507.
has_room_for() {
  statuses=$(repeat 1000 "$2" | post_all)
  case $statuses in
    "$1") true ;;
    507 | "$1 507") false ;;
    *) echo "$2: expected $1 or 507, and got $statuses"; exit 1 ;;
  esac
}

# Repeats a write under new keys, until the store has no room for their replies.
fill_keys() {
  for round in $(seq 200); do has_room_for 200 "devices/v@/attach fill$round-@" || return 0; done
  echo "the store never filled"
  exit 1
}

# Starts and cancels flashes of the devices h1 to h1000, until the store is full.
fill_history() {
  for flash in $(seq 200); do
    has_room_for 201 "devices/h@/flashes - $image" || return 0
    has_room_for 200 "devices/h@/flashes/$flash/cancel -" || return 0
  done
  echo "the store never filled"
  exit 1
}
