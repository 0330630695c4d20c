#!/bin/sh
# The widest search takes at most twice as long under a low --height as with none. This takes over a
# minute, so run it by hand, in an empty folder, with the built program's path in $PROGRAM.
set -e

samples=$(dirname "$0")/../drawings
for name in rabbit teapot heart; do sed 's/./&&/g; p' "$samples/$name.txt" > "$name"; done

start=$(date +%s)
"$PROGRAM" rabbit teapot heart --shift 16 > printed
plain=$(($(date +%s) - start))
grep -q '^The hedge has 5,642 cubes' printed

timeout $((2 * plain)) "$PROGRAM" rabbit teapot heart --shift 16 --height 24 > printed
grep -q '^The hedge has 4,796 cubes' printed
