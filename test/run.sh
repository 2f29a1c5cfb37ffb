#!/bin/sh
# Tests the exit codes of the built program, $PROGRAM. It runs in an empty folder.
set -eu

"$PROGRAM" --help | grep -q usage

code=0
"$PROGRAM" run --plan missing.json --data data 2> err || code=$?
test "$code" = 2
grep -q 'bad plan' err
