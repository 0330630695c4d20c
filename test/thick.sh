#!/bin/sh
# A large, full hedge is trimmed in good time. It takes about a second, and gets ten of CPU time.
set -e

row=$(printf '##.%.0s' $(seq 21))
for _ in $(seq 64); do echo "$row#"; done > posts

ulimit -t 10
"$PROGRAM" posts posts --thickness 16 > printed
test "$(grep -c ': 0 of 2,752 squares missing' printed)" = 2

# So is the solid mass that a limit of 0 leaves under a crown. This run gets its own ten seconds.
samples=$(dirname "$0")/../drawings
for name in rabbit teapot; do sed 's/./&&&/g; p; p' "$samples/$name.txt" > "$name"; done
"$PROGRAM" rabbit teapot --thickness 16 --overhang 0 --plan > printed
grep -q 'Its longest overhang is 0\.' printed
