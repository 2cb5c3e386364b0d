#!/bin/sh
# Plans a billion rows with the built program, $PROGRAM, on the processor's real vector
# instructions. It runs in an empty folder.
set -eu

example="$(dirname "$0")/../examples/billion.json"

expect_exit() {
  expected_code=$1
  shift
  code=0
  "$@" > out 2> err || code=$?
  if [ "$code" != "$expected_code" ]; then
    echo "$*: expected exit code $expected_code, but got $code: $(cat err)"
    exit 1
  fi
}

expect_text() {
  grep -qF -- "$1" out || { echo "expected '$1', but got: $(cat out)"; exit 1; }
}

# A run that recommends a plan has also compared its lanes with the plain run, on its hardest nights.
expect_exit 0 "$PROGRAM" "$example"
expect_text 'They went well on 500 of 500 nights.'
expect_text '05:15    6h15m  1,000,000,000  1,000,000,000  1,000,000,000'
expect_text 'That leaves 45m to roll back before the window closes at 06:00.'

# Normal traffic alone fills this disk when the third replica slows down.
sed 's/"12GB"/"100MB"/' "$example" > small-disk.json
expect_exit 1 "$PROGRAM" small-disk.json --nights 32 --confidence 1
expect_text 'No plan is recommended.'

# With real slowdowns and room for the morning's log, these nights go on for hours after the window.
sed 's/"80GB"/"1TB"/; s/"max_lag": "1h"/"max_lag": "2h"/; s/"speed_percent": 100/"speed_percent": 50/' \
  "$(dirname "$0")/morning.json" > roomy-morning.json
expect_exit 0 "$PROGRAM" roomy-morning.json
expect_text 'They went well on 500 of 500 nights.'

# This replica has to fall hours behind, which the lag limit allows.
sed 's/"5m"/"8h"/; s/"12GB"/"1TB"/; s/"32MB"/"18MB"/' "$example" > slow-replica.json
expect_exit 0 "$PROGRAM" slow-replica.json --nights 32
expect_text 'They went well on 32 of 32 nights.'

# During the night, with a third replica that turns out to be slower.
sed 's/"32MB"/"24MB"/' "$example" > slower.json
expect_exit 0 "$PROGRAM" "$example" --at 01:00 --done 380000000 --lag 40s --waiting 1.2GB
expect_text '05:15    6h15m  1,000,000,000  1,000,000,000  1,000,000,000'
expect_exit 1 "$PROGRAM" slower.json --at 01:00 --done 100000000 --lag 40s --waiting 1.2GB
expect_text 'Abandon the job now. No plan finished by 05:15 on any night.'

# No plan keeps a third replica this slow within five minutes. Marked, only its log counts.
sed 's/"32MB"/"18MB", "ignore_lag": true/' "$example" > reporting.json
sed 's/"12GB"/"1TB"/' reporting.json > roomy-reporting.json
expect_exit 0 "$PROGRAM" roomy-reporting.json
expect_text 'Lag is ignored on replica 3.'
expect_text 'They went well on 500 of 500 nights.'
expect_exit 1 "$PROGRAM" reporting.json --nights 16 --confidence 1
