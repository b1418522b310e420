#!/bin/sh
set -e
# Tries the built program, $PROGRAM, on the README's example and for each exit code.
example="$(dirname "$0")/../example"

expect_exit() {
  expected=$1
  shift
  code=0
  "$PROGRAM" "$@" --start 06:00 --deadline 17:00 2> err || code=$?
  test "$code" = "$expected" || { echo "expected $expected, but got $code" >&2; exit 1; }
}

expect_exit 0 "$example" > sheets
diff "$example/sheets.txt" sheets

expect_exit 2 missing
grep -q 'no such file or folder' err

# Whatever prints anything gives 3 on a full disk, and whatever doesn't ends as it would have.
try_full_disk() {
  usual=0
  "$PROGRAM" "$@" --start 06:00 --deadline 17:00 > out 2> err || usual=$?
  if [ -s out ]; then
    expect_exit 3 "$@" > /dev/full
    grep -q 'the output is incomplete' err
  else
    expect_exit "$usual" "$@" > /dev/full
  fi
}

if [ -e /dev/full ]; then
  expect_exit 3 "$example" > /dev/full
  expect_exit 3 --help > /dev/full

  # Every option that the help lists, and those that the library could add.
  for option in $("$PROGRAM" --help | grep -oE -- ' --?[a-z]+') --version --completions=bash help; do
    try_full_disk "$option"
    try_full_disk "$example" "$option"
    try_full_disk "$example" "$option" 10
  done
fi
