#!/bin/bash
# Runs the built server on a long route: a promise survives a kill, the other two routes fill
# their quotas with the largest requests, the bus sends the longest report and takes it all back,
# and a timetable that moves the start is refused. Then one bus runs that route for all of a service
# day, with full quotas on each trip, which stop a change of zone and are reconsidered for an added
# bus. The test runner sets PROGRAM and PORT.
set -e
trap 'kill "$pid" 2> /dev/null || true' EXIT

export TOKENS=blue:the-test-token-of-blue,red:the-test-token-of-red,green:the-test-token-of-green
trip=$(TZ=UTC-24 date +%F)/12:00  # Tomorrow's, so that the time of day doesn't matter.

stops='{"name": "s0", "minutes": 0, "alighting": 0}'
for at in $(seq 199); do
  stops+=", {\"name\": \"s$at\", \"minutes\": $((2 * at)), \"slack\": 1, \"alighting\": 100}"
done
echo "{\"route\": \"blue\", \"zone\": \"UTC\", \"starts\": [\"12:00\"], \"last_bus_minutes\": 2879,
  \"stops\": [$stops]}" > timetable.json

connect() { exec 3<> "/dev/tcp/127.0.0.1/$PORT"; }

start_server() {
  "$PROGRAM" --listen "127.0.0.1:$PORT" --timetable timetable.json &
  pid=$!
  for _ in $(seq 100); do
    (connect) 2> /dev/null && break
    sleep 0.1
  done
}

# Sends the line $1, and exits with an error unless the reply matches the pattern $2.
expect_reply() {
  printf '%s\n' "$1" >&3
  read -r -t 20 reply <&3 || reply='no reply'
  [[ $reply == $2 ]] || { echo "$1 gave $reply"; exit 1; }
}

sign_in() {
  connect
  expect_reply "HELLO the-test-token-of-$1" 'OK blue'
}

# Exits with an error unless the timetable that the sed script $1 makes is refused for the trip $2.
expect_refusal() {
  sed "$1" timetable.json > other.json
  code=0
  timeout 20 "$PROGRAM" --listen "127.0.0.1:$PORT" --timetable other.json 2> refusal.txt || code=$?
  [[ $code == 2 && $(< refusal.txt) == *" $2 "* ]] || { echo "$1 gave $code"; exit 1; }
}

start_server
sign_in red
expect_reply "ASK $trip s0 r1 6 12:02" 'PROMISE 12:02'

kill -9 "$pid"
wait "$pid" 2> /dev/null || true
start_server
sign_in blue
expect_reply "DEPART $trip s0" 'WAIT 12:02'
sign_in red
expect_reply "CANCEL $trip s0 r1" OK

for route in red green; do
  sign_in $route
  for bus in $(seq 32); do
    due=$(printf %02d:%02d $((12 + bus / 30)) $((2 * bus % 60)))
    expect_reply "ASK $trip s$bus b$bus 1000 $due-47:59" 'OFFER *'
  done
  expect_reply "ASK $trip s0 extra 1 12:01" 'ERR many'
done

# An earlier trip is over but still open: yesterday's, or today's once its 18:38 has passed.
past=$(TZ=UTC+19 date +%F)/12:00
times_of() {
  for at in $(seq "$1" "$2"); do printf ' %02d:%02d' $((12 + at / 30)) $((2 * at % 60)); done
}

sign_in blue
expect_reply "DEPARTED $past s0$(times_of 0 164)" OK
expect_reply "DEPARTED $past s165$(times_of 165 199)" OK
expect_reply "DEPART $past s199" 'GO 18:38'

expect_reply "STAY $past s198" 'ERR order'
for at in $(seq 199 -1 0); do expect_reply "STAY $past s$at" OK; done
kill -9 "$pid"
wait "$pid" 2> /dev/null || true
start_server
sign_in blue
expect_reply "DEPART $past s1" 'ERR order'

kill "$pid"
wait "$pid" || { echo "the server didn't exit cleanly on SIGTERM"; exit 1; }

expect_refusal 's/12:00/12:01/' "$trip"

rm -r data
sed -i 's/"12:00"/"00:00", "06:40", "13:20", "20:00", "26:40", "33:20", "40:00"/; s/2879/90/' \
  timetable.json
start_server
clock() { printf %02d:%02d $(($1 / 60)) $(($1 % 60)); }
nth_trip() { echo "${trip%/*}/$(clock $((400 * $1)))"; }

for route in red green; do
  sign_in $route
  for n in $(seq 0 6); do
    for bus in $(seq 32); do
      due=$(clock $((400 * n + 2 * bus)))
      expect_reply "ASK $(nth_trip "$n") s$bus b$bus 1000 $due-47:59" 'OFFER *'
    done
  done
done

sign_in blue
for n in $(seq 6); do expect_reply "LINK $(nth_trip $((n - 1))) $(nth_trip "$n") 2" OK; done

kill -9 "$pid"
wait "$pid" 2> /dev/null || true
start_server
sign_in red
expect_reply "ASK $(nth_trip 6) s1 b1 1000 40:03" 'PROMISE 40:03'
expect_reply "ASK $(nth_trip 0) s1 b1 1000 47:59" "DECLINE promise stop=s1 trip=$(nth_trip 6)"

kill "$pid"
wait "$pid"
expect_refusal 's,UTC,Asia/Tokyo,' "$(nth_trip 6)"
sed -i 's/"40:00"/"40:00", "40:04"/' timetable.json
start_server
sign_in red
expect_reply "ASK $(nth_trip 6) s1 b1 1000 40:06" 'DECLINE cost saves=0 * promised=40:03'
expect_reply "RELEASE $(nth_trip 6) s1 b1" OK
expect_reply "ASK $(nth_trip 6) s1 b1 1000 40:02" 'ONTIME 40:02'
sign_in blue
expect_reply "DEPART $(nth_trip 6) s0" 'ERR order'
expect_reply "STAY $(nth_trip 6) s0" OK
expect_reply "UNLINK $(nth_trip 5)" OK
expect_reply "DEPART $(nth_trip 6) s0" 'WAIT 40:00'

kill "$pid"
wait "$pid"
