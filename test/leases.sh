#!/bin/sh
# Runs the built program, $PROGRAM, with 50,000 clients that each hold a lease. Each run takes a few
# seconds at most, and would take minutes if a tick's cost grew with the number of leases.
set -eu

workers() { awk -v request="$1" 'BEGIN { for (i = 0; i < 50000; i++) print "c" i ": " request }'; }

# Every worker takes an item for the time $1, and then comes the line $2. Expects that the primary
# ends with the contents $3, and that $4 workers could still renew.
expect() {
  {
    awk 'BEGIN { for (i = 0; i < 50000; i++) print "push " i % 7 " job" i }'
    workers "take $1"
    printf 'wait 2s\n%s\nwait 600s\n' "$2"
    workers 'renew 4294967295s'
  } > script

  timeout 45 "$PROGRAM" script > out
  test "$(awk '/attempt 1\)$/ { print $6 }' out | sort -u | wc -l)" = 50000
  test "$(grep -c 'renew 4294967295s -> ok' out)" = "$4"
  grep 'is the primary' out | tail -1 | grep -q "with $3\$" || { echo "wrong count for: $1, $2"; exit 1; }
}

for trouble in 'heal' 'restart 0' 'partition 0'; do
  expect 700s "$trouble" '50,000 items (50,000 leased)' 50000
  expect 300s "$trouble" '50,000 items' 0
done
