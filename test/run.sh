#!/bin/sh
# Tests the output and exit codes of the built program, $PROGRAM. It runs in an empty folder.
set -eu

# Runs a command, saves what it prints in the files out and err, and checks its exit code.
expect_exit() {
  expected_code=$1
  shift
  code=0
  "$@" > out 2> err || code=$?
  if [ "$code" != "$expected_code" ]; then
    echo "$*: expected exit code $expected_code, but got $code: $(cat err)"
    exit 1
  fi
}

expect_text() {
  grep -qF -- "$2" "$1" || { echo "expected '$2' in $1, but got: $(cat "$1")"; exit 1; }
}

boat="$(dirname "$0")/../examples/petrel.json"
expect_exit 0 "$PROGRAM" "$boat"
for heading in 'BOAT SPEED' 'BEST ANGLES UPWIND' 'BEST ANGLES DOWNWIND' 'SAIL CHART'; do
  expect_text out "$heading"
done

expect_exit 2 "$PROGRAM" missing
expect_text err 'no such file or folder'

# A page or a polar file that was cut short mustn't pass for a whole one.
if [ -w /dev/full ]; then
  expect_exit 3 sh -c '"$0" "$1" --winds 10 > /dev/full' "$PROGRAM" "$boat"
  expect_text err 'the output is incomplete'
  expect_exit 3 sh -c '"$0" "$1" --winds 10 --polar > /dev/full' "$PROGRAM" "$boat"
  expect_text err 'the output is incomplete'
fi

expect_exit 0 "$PROGRAM" --help
expect_text out usage
