#!/bin/sh
# Plans the load that the program was tuned on, with the built program, $PROGRAM. hourly.txt is
# the report from before the tuning, when every plan was rehearsed on every night.
set -eu

here=$(dirname "$0")
"$PROGRAM" "$here/../examples/hourly.json" --nights 5000 --every 15m > out
diff "$here/hourly.txt" out
