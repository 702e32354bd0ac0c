#!/bin/sh
# Runs the built program, $PROGRAM, with 50,000 clients that each hold a lease. Each run takes a few
# seconds at most, and would take minutes if a tick's cost grew with the number of leases.
set -eu
. "$(dirname "$0")/helpers"
time_limit=45

# Every worker takes an item for the time $1, and then comes the line $2. Expects that the primary
# ends with the contents $3, and that $4 workers could still renew.
expect_leases_after() {
  case="take $1, $2"
  {
    jobs_waiting 50000
    crowd 50000 "take $1"
    printf 'wait 2s\n%s\nwait 600s\n' "$2"
    crowd 50000 'renew 4294967295s'
  } > script

  play
  test "$(awk '/attempt 1\)$/ { print $6 }' out | sort -u | wc -l)" = 50000
  test "$(grep -c 'renew 4294967295s -> ok' out)" = "$4"
  grep 'is the primary' out | tail -1 | grep -q "with $3\$" || fail 'the count is wrong'
}

for trouble in 'heal' 'restart 0' 'partition 0'; do
  expect_leases_after 700s "$trouble" '50,000 items (50,000 leased)' 50000
  expect_leases_after 300s "$trouble" '50,000 items' 0
done
