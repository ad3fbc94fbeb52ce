#!/bin/sh
# Tests the output and exit codes of the built program, $PROGRAM. It runs in an empty folder.
set -eu

# Runs a command, saves what it prints in the files out and err, and checks its exit code.
expect_exit() {
  expected_code=$1
  shift
  code=0
  "$@" > out 2> err || code=$?
  if [ "$code" != "$expected_code" ]; then
    echo "$*: expected exit code $expected_code, but got $code: $(cat err)"
    exit 1
  fi
}

expect_text() {
  grep -qF -- "$2" "$1" || { echo "expected '$2' in $1, but got: $(cat "$1")"; exit 1; }
}

printf 'program slow\ncompute 2s\nend\nsubmit ana slow\n' > script
expect_exit 0 "$PROGRAM" script
expect_text out 'ana: stopped by the cpu limit of 1s: the total reached 1.000001s'

echo nonsense | expect_exit 1 "$PROGRAM" -
expect_text err 'line 1: expected machine'

expect_exit 2 "$PROGRAM" missing
expect_text err 'no such file or folder'

on_full_disk() { "$@" > /dev/full; }
if [ -c /dev/full ]; then
  expect_exit 3 on_full_disk "$PROGRAM" script
  expect_text err 'the output is incomplete'
  expect_exit 3 on_full_disk "$PROGRAM" script --trace
  expect_text err 'the output is incomplete'
fi

expect_exit 0 "$PROGRAM" --help
expect_text out usage
