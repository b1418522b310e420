#!/bin/sh
set -e
# Tries the built program, $PROGRAM, in an empty folder.

"$PROGRAM" --help | grep -q usage

code=0
"$PROGRAM" missing --start 06:00 --deadline 18:00 2> err || code=$?
test "$code" = 2
grep -q 'no such file or folder' err
