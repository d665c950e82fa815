#!/bin/sh
# Tests the output and exit codes of the built program, $PROGRAM. It runs in an empty folder.
set -eu

# Runs a command, saves what it prints in the files out and err, and checks its exit code.
expect_exit() {
  expected_code=$1
  shift
  code=0
  "$@" > out 2> err || code=$?
  if [ "$code" != "$expected_code" ]; then
    echo "$*: expected exit code $expected_code, but got $code: $(cat err)"
    exit 1
  fi
}

expect_text() {
  grep -qF -- "$2" "$1" || { echo "expected '$2' in $1, but got: $(cat "$1")"; exit 1; }
}

expect_exit 4 "$PROGRAM" q list
expect_text err "there's no queue in q"

expect_exit 0 "$PROGRAM" q init
expect_exit 0 "$PROGRAM" q add RMA-1
expect_exit 0 "$PROGRAM" q list
expect_text out "$(printf 'RMA-1\twaiting\t0/3')"

# A deadline passes on the real clock.
expect_exit 0 "$PROGRAM" q claim ann --hold 100ms
sleep 0.2
expect_exit 0 "$PROGRAM" q claim bob
expect_exit 3 "$PROGRAM" q claim cat
expect_exit 1 "$PROGRAM" q ack RMA-1 1
expect_text err 'has gone out again'

# A change stands even if its output is lost.
if [ -w /dev/full ]; then
  expect_exit 5 sh -c '"$PROGRAM" q ack RMA-1 2 > /dev/full'
  expect_exit 0 "$PROGRAM" q list
  [ ! -s out ]
fi

expect_exit 0 "$PROGRAM" --help
expect_text out usage
expect_text out 'allow PARCEL N'
