#!/bin/sh
# Plans a billion rows with the longest lags and the most log that may be given. Each takes a few
# seconds after `stet build`, and far longer in the tests' own build. Run it as
# `PROGRAM=tmp/backfill slow/backlog.sh`.
set -eu

example="$(dirname "$0")/../examples/billion.json"

expect_advice() {
  advice=$1
  shift
  timeout 10 "$PROGRAM" "$example" --at 23:00 --done 0 "$@" | grep -qF -- "$advice" \
    || { echo "$*: expected '$advice' within 10 seconds"; exit 1; }
}

expect_advice 'Pause the job' --lag 24h --waiting 4GB
expect_advice 'Pause the job' --lag 24h --waiting 11.99GB
expect_advice 'Abandon the job now' --lag 5m --waiting 30TB
expect_advice 'Abandon the job now' --lag 24h --waiting 2TB
expect_advice 'Abandon the job now' --lag 24h --waiting 8640TB --batch 1000 --sleep 24h --pause 24h
