#!/bin/sh
# Tests the output and exit codes of the built program, $PROGRAM. It runs in an empty folder.
set -e

printf '#.\n##\n' > ell
"$PROGRAM" ell ell > printed
grep -q 'Front: 0 of 3 squares missing' printed

code=0
"$PROGRAM" ell lost 2> errors || code=$?
test "$code" = 2
grep -q 'no such file or folder' errors

if [ -c /dev/full ]; then
  code=0
  "$PROGRAM" ell ell > /dev/full 2> errors || code=$?
  test "$code" = 3
  grep -q '^hedge: ' errors
fi

"$PROGRAM" --help | grep -q usage
"$PROGRAM" --help | grep -q -e '--height CUBES .*layers above the ground'
