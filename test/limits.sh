#!/bin/sh
# Plans a day-long job of 1,000 batches a second with the built program, $PROGRAM, with its amounts
# of log at each end of their range. Every figure here was worked out by hand.
set -eu

limits="$(dirname "$0")/limits.json"

expect_text() {
  grep -qF -- "$1" out || { echo "expected '$1', but got: $(cat out)"; exit 1; }
}

expect_refusal() {
  code=0
  "$PROGRAM" - --nights 17 "$@" > out || code=$?
  [ "$code" = 1 ] || { echo "expected exit code 1, but got $code"; exit 1; }
}

# The replica applies next to nothing. So the job writes 100TB a second for 80,000 seconds, and
# traffic adds 100GB a second for two days.
expect_refusal < "$limits"
expect_text '0ms    24h     0     0      17          0  22:13:19  48h1s  8.0EB'

# With a lag limit of an hour, the job pauses an hour in, and traffic goes on for 25 hours.
sed 's/"max_lag": "24h"/"max_lag": "1h"/' "$limits" | expect_refusal
expect_text '0ms     1h     0    17      17          0    late  25h1s  369.1PB'

# A day behind already, the job has one second before it pauses for good.
expect_refusal --at 23:59:59 --done 0 --lag 24h --waiting 8640TB < "$limits"
expect_text '0ms    24h     0    17      17          0    late  72h1s  26.0PB'

# Once that replica is marked, it still keeps all of the log. The lag is that of another, which
# applies 100GB a second, and so gets through 172 of the job's seconds in two days.
never_slower='{ "gap": "24h", "longest": "1s", "speed_percent": 100 }'
other="{ \"applies_per_second\": \"100GB\", \"slowdowns\": $never_slower }"
sed "s/{ \"applies_per_second\": \"1\",/$other, & \"ignore_lag\": true,/" "$limits" > marked.json
expect_refusal < marked.json
expect_text 'Lag is ignored on replica 2.'
expect_text '0ms    24h     0     0      17          0  22:13:19  47h57m9s  8.0EB'

# The most that it may have waiting changes no finish or lag, and is only a thousandth of an EB.
expect_refusal --at 23:59:59 --done 0 --marked-waiting 1000TB < marked.json
expect_text 'Lag is ignored on replica 2, with 1.0PB waiting.'
expect_text '0ms    24h     0     0      17          0  22:13:19  47h57m9s  8.0EB'

# With a byte to a batch and a replica that keeps up, it takes 80,000 seconds.
sed 's/"100GB"/"1B"/; s/"applies_per_second": "1"/"applies_per_second": "100GB"/' "$limits" \
  | "$PROGRAM" - --nights 17 --every 12h > out
expect_text 'Finish      22:13:19, for a deadline of 23:59:59'
expect_text '12h  43,200,000,000,000,000  43,200,000,000,000,000  36,800,000,000,000,000'

# The most nights that may be asked for.
"$PROGRAM" "$(dirname "$0")/steady.json" --nights 1000000 > out
expect_text 'They went well on 1,000,000 of 1,000,000 nights.'
