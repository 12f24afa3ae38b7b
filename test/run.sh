#!/bin/sh
# Tests the output and exit codes of the built program, $PROGRAM. It runs in an empty folder.
set -eu

# Runs a command, saves what it prints in the files out and err, and checks its exit code.
expect_exit() {
  expected_code=$1
  shift
  code=0
  "$@" > out 2> err || code=$?
  if [ "$code" != "$expected_code" ]; then
    echo "$*: expected exit code $expected_code, but got $code: $(cat err)"
    exit 1
  fi
}

expect_text() {
  grep -qF -- "$2" "$1" || { echo "expected '$2' in $1, but got: $(cat "$1")"; exit 1; }
}

printf 'region 32\ntrips 0 16\nfaults 16 16\n' > old
printf 'region 32\nfaults 0 16\ntrips 16 16\n' > new

expect_exit 0 "$PROGRAM" old new --scratch 8
expect_text out '# cost: 48 bytes in 6 steps'
expect_text out '# scratch used: 8 bytes'

expect_exit 0 "$PROGRAM" --resumable --locate 1 old new --scratch 8
expect_text out 'trips 0 8 scratch+0'

expect_exit 1 "$PROGRAM" old new
expect_text err 'the region is full'

expect_exit 2 "$PROGRAM" old missing
expect_text err 'no such file or folder'

if [ -w /dev/full ]; then
  expect_exit 3 sh -c '"$PROGRAM" old new --scratch 8 > /dev/full'
  expect_text err 'the output is incomplete'
  expect_exit 3 sh -c '"$PROGRAM" old new --scratch 8 --resumable --locate 1 > /dev/full'
  expect_text err 'the output is incomplete'
fi

expect_exit 0 "$PROGRAM" --help
expect_text out usage
