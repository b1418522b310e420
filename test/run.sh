#!/bin/sh
set -e
# Tries the built program, $PROGRAM, on the README's example and for each exit code.
example="$(dirname "$0")/../example"

expect_exit() {
  expected=$1
  shift
  code=0
  "$PROGRAM" "$@" --start 06:00 --deadline 17:00 2> err || code=$?
  test "$code" = "$expected" || { echo "expected $expected, but got $code" >&2; exit 1; }
}

expect_exit 0 "$example" > sheets
diff "$example/sheets.txt" sheets

expect_exit 2 missing
grep -q 'no such file or folder' err

if [ -e /dev/full ]; then
  expect_exit 3 "$example" > /dev/full
  grep -q 'the output is incomplete' err
  expect_exit 3 --help > /dev/full
  grep -q 'the output is incomplete' err
fi
