#!/bin/sh
# Tests the output and exit codes of the built program, $PROGRAM.
set -eu

here=$(cd "$(dirname "$0")" && pwd)
scratch=$(mktemp -d)
trap 'rm -rf "$scratch"' EXIT
cd "$scratch"

# Runs a command, saves what it prints in the files out and err, and checks its exit code.
expect_exit() {
  expected_code=$1
  shift
  code=0
  "$@" > out 2> err || code=$?
  if [ "$code" != "$expected_code" ]; then
    echo "$*: expected exit code $expected_code, but got $code: $(cat err)"
    exit 1
  fi
}

expect_text() {
  grep -qF -- "$2" "$1" || { echo "expected '$2' in $1, but got: $(cat "$1")"; exit 1; }
}

expect_exit 0 "$PROGRAM" --csv "$here/small.json"
expect_text out 'Mill,2,1,700,0,0,700,0'

# The same village with too little charge for its clinic.
sed 's/"charge_wh": 600/"charge_wh": 410/' "$here/small.json" > short.json
expect_exit 1 "$PROGRAM" --csv short.json
expect_text out 'Mill,2,1,700,0,0,700,0'
expect_text err 'warning: Clinic is 40 Wh short'

# A plan that couldn't be written mustn't pass for a whole one, with or without a warning.
to_full_disk() { "$@" > /dev/full; }
for village in "$here/small.json" short.json; do
  expect_exit 3 to_full_disk "$PROGRAM" "$village"
  expect_text err 'the output is incomplete'
  expect_exit 3 to_full_disk "$PROGRAM" --csv "$village"
  expect_text err 'the output is incomplete'
done

expect_exit 2 "$PROGRAM" missing
expect_text err 'no such file or folder'

expect_exit 0 "$PROGRAM" --help
expect_text out usage
