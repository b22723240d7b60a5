#!/bin/sh
# Tests the output and exit codes of the built program, $PROGRAM. It runs in an empty folder.
set -eu

# Runs a command, saves what it prints in the files out and err, and checks its exit code.
expect_exit() {
  expected_code=$1
  shift
  code=0
  "$@" > out 2> err || code=$?
  if [ "$code" != "$expected_code" ]; then
    echo "$*: expected exit code $expected_code, but got $code: $(cat err)"
    exit 1
  fi
}

expect_text() {
  grep -qF -- "$2" "$1" || { echo "expected '$2' in $1, but got: $(cat "$1")"; exit 1; }
}

printf '#.#\n.#.\n' > in
printf 'v v v\nO   O\n  O\n' > expected
expect_exit 0 "$PROGRAM" print in
sed -n 4,6p out | diff expected -

expect_exit 2 "$PROGRAM" print missing
expect_text err 'no such file or folder'

expect_exit 0 "$PROGRAM" --help
expect_text out usage
expect_text out --csv

if [ -w /dev/full ]; then
  expect_exit 3 sh -c '"$PROGRAM" draw > /dev/full'
  expect_text err 'the output is incomplete'
  expect_exit 3 sh -c '"$PROGRAM" draw --csv > /dev/full'

  # With --csv, it's an error to lose the report of a skip, but only if there is one.
  expect_exit 3 sh -c '"$PROGRAM" draw --csv --recovery 500ms 2> /dev/full'
  expect_exit 0 sh -c '"$PROGRAM" draw --csv 2> /dev/full'
fi
