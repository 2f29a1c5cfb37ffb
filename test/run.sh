#!/bin/sh
# Tests the built program, $PROGRAM, on a pipe that stays open, and with real signals. It runs
# in an empty folder.
set -eu

# wait_for TEXT: waits up to 20 seconds for the worker to print it.
wait_for() {
  for _ in $(seq 200); do
    if grep -qF -- "$1" out; then return; fi
    sleep 0.1
  done
  echo "expected '$1', but got: $(cat out)"
  exit 1
}

expect_exit() {
  expected=$1
  shift
  code=0
  "$@" || code=$?
  test "$code" = "$expected" || { echo "$*: expected exit code $expected, but got $code"; exit 1; }
}

# write_plan END_OF_PERIOD
write_plan() {
  echo "{\"places\": [\"delta\"], \"items\": [\"tent\"], \"periods\": {\"w1\": \"$1\"},
    \"warehouses\": {\"north\": \"$URL\"}}" > plan.json
}

expect_exit 2 "$PROGRAM" run --plan missing.json --data data

write_plan 2099-01-01T00:00:00Z
mkfifo requests
: > out
"$PROGRAM" run --plan plan.json --data data --hold 1h < requests > out &
worker=$!
trap 'kill $worker 2> /dev/null || true' EXIT
exec 3> requests

echo '{"team":"red","id":"1","place":"delta","period":"w1","urgency":"urgent","items":{"tent":4}}' >&3
wait_for '"status":"waiting"'
echo 'tents, please' >&3
wait_for '"status":"refused","line":2'
expect_exit 1 "$PROGRAM" run --plan plan.json --data data < /dev/null

kill -TERM $worker
expect_exit 143 wait $worker

# The next run still has the request, and tells its team that time has run out.
write_plan 2020-01-01T00:00:00Z
"$PROGRAM" run --plan plan.json --data data < /dev/null > out
wait_for '"team":"red","id":"1","status":"expired"'
