#!/bin/sh
# Plans for a replica that's slower than normal traffic, which has to take seconds after
# `stet build`. The tests' own build takes far longer, so run it as
# `PROGRAM=tmp/backfill slow/outpaced.sh`. outpaced.txt is the report from rehearsing nearly every
# plan on every night.
set -eu

here=$(dirname "$0")
outpaced="$here/../test/outpaced.json"

timeout 5 "$PROGRAM" "$outpaced" | cmp -s - "$here/outpaced.txt" \
  || { echo "expected outpaced.txt within 5 seconds"; exit 1; }

# It's as quick whichever limit rules the plans out, and whether it takes the job's log to do so.
failures=0
for replica in '"6.5MB"' '"8.45MB"' '"6.5MB", "ignore_lag": true'; do
  for space in 5GB 200GB 1TB; do
    for lag in 5m 6h 12h; do
      code=0
      sed "s/\"6.5MB\"/$replica/; s/5GB/$space/; s/4h/$lag/" "$outpaced" \
        | timeout 8 "$PROGRAM" - > /dev/null || code=$?
      if [ "$code" -gt 1 ]; then
        echo "$replica, $space, $lag: no answer within 8 seconds"
        failures=$((failures + 1))
      fi
    done
  done
done

# With the replica marked, every plan ties on log. These seeds' worst nights begin like any other.
for seed in 2 4 5; do
  sed 's/"6.5MB"/&, "ignore_lag": true/' "$outpaced" | timeout 8 "$PROGRAM" - --seed "$seed" \
    | grep -qF 'No plan is recommended.' || { echo "seed $seed: no answer within 8 seconds"; exit 1; }
done

[ "$failures" = 0 ]
