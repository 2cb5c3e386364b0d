#!/bin/sh
# Plans one night for a replica that's slower than normal traffic, with the built program, $PROGRAM.
# slow/outpaced.sh times the usual 500.
set -eu

here=$(dirname "$0")
code=0
"$PROGRAM" "$here/outpaced.json" --nights 1 > out || code=$?
diff "$here/outpaced.txt" out
[ "$code" = 1 ] || { echo "expected exit code 1, but got $code"; exit 1; }
