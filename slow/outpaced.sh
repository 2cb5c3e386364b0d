#!/bin/sh
# Plans for a replica that's slower than normal traffic, which has to take seconds after
# `stet build`. The tests' own build takes far longer, so run it as
# `PROGRAM=tmp/backfill slow/outpaced.sh`. outpaced.txt is the report from rehearsing nearly every
# plan on every night.
set -eu

here=$(dirname "$0")
outpaced="$here/../test/outpaced.json"

timeout 5 "$PROGRAM" "$outpaced" | cmp -s - "$here/outpaced.txt" \
  || { echo "expected outpaced.txt within 5 seconds"; exit 1; }
