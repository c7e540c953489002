#!/bin/sh
# Tests the output and exit codes of the built program, $PROGRAM. It runs in an empty folder.
set -eu

# Runs a command, saves what it prints in the files out and err, and checks its exit code.
expect_exit() {
  expected_code=$1
  shift
  code=0
  "$@" > out 2> err || code=$?
  if [ "$code" != "$expected_code" ]; then
    echo "$*: expected exit code $expected_code, but got $code: $(cat err)"
    exit 1
  fi
}

expect_text() {
  grep -qF -- "$2" "$1" || { echo "expected '$2' in $1, but got: $(cat "$1")"; exit 1; }
}

printf 'region,south,north,west,east\nPeru,-18.4,0,-81.4,-68.6\n' > boxes
printf 'region,lat,lon\nPeru,-12.7,-70.7\n' > good
printf 'region,lat,lon\nPeru,-12.7,70.7\n' > bad
expect_exit 0 "$PROGRAM" --regions boxes good
expect_text out '1 inside the stated region'

expect_exit 1 "$PROGRAM" --regions boxes - < bad
expect_text out 'Should it be 12.7°S, 70.7°W (wrong sign in the longitude)?'

expect_exit 2 "$PROGRAM" --regions boxes missing
expect_text err 'no such file or folder'

if [ -w /dev/full ]; then
  expect_exit 3 sh -c '"$PROGRAM" --regions boxes good > /dev/full'
fi

expect_exit 0 "$PROGRAM" --help
expect_text out usage
