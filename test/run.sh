#!/bin/sh
# Tests the exit codes of the built program, $PROGRAM. It runs in an empty folder.
set -eu
examples=$(dirname "$0")/../examples

# Runs a command, saves its messages in the file err, and checks its exit code.
expect_exit() {
  expected_code=$1
  shift
  code=0
  "$@" > /dev/null 2> err || code=$?
  if [ "$code" != "$expected_code" ]; then
    echo "$*: expected exit code $expected_code, but got $code: $(cat err)"
    exit 1
  fi
}

expect_exit 0 "$PROGRAM" "$examples/landfall.json" --out pictures
expect_exit 0 "$PROGRAM" --help
expect_exit 2 "$PROGRAM" missing.json --out pictures

echo '{}' > empty.json
expect_exit 1 "$PROGRAM" empty.json --out pictures
grep -q storm err

# A key that can't be printed is an error, but a run with no places has nothing to print.
if [ -w /dev/full ]; then
  sed 's/"radar"/"places": [{"east_km": 0, "north_km": 0}], &/' "$examples/landfall.json" > one.json
  expect_exit 3 sh -c '"$PROGRAM" one.json --out pictures > /dev/full'
  grep -q 'the key was lost' err
  expect_exit 0 sh -c '"$PROGRAM" "$0" --out pictures > /dev/full' "$examples/landfall.json"
fi
