#!/bin/sh
# Runs the built program, $PROGRAM, through thousands of views with a long log. Each run takes a few
# seconds, and would take a minute or more if a view change's cost grew with the log.
set -eu
. "$(dirname "$0")/helpers"
time_limit=30

# Expects that the last run started this many views, or more.
expect_views() { test "$(grep -c ' starts, ' out)" -ge "$1" || fail 'it had too few views'; }

expect_jobs_popped() { test "$(grep -c 'pop -> job' out)" = "$1" || fail 'the count of jobs is wrong'; }

case='requests under heavy loss'
{ echo 'loss 60%'; jobs_done 50000; } > script
play
expect_jobs_popped 50000
expect_views 2000

case='heavy loss after the requests'
{ jobs_done 100000; printf 'loss 60%%\nwait 3600s\n'; } > script
play
expect_jobs_popped 100000
expect_views 2000

# Each thing that a node may have a lot of.
requests() { jobs_done 25000; }
items() { jobs_waiting 50000; }
clients() { crowd 50000 pop; }
leases() { items; crowd 50000 'take 9999s'; }
lapsed_leases() { items; crowd 50000 'take 5s'; }

# Each way to go through a thousand views or more.
losses() { printf 'loss 60%%\nwait 2000s\n'; }
partitions() {
  awk 'BEGIN { for (i = 0; i < 2000; i++) print "partition " i % 3 "\nwait 300ms\nheal\nwait 50ms" }'
}

# Whatever the nodes hold, and whatever makes the views change, the cost is the sum of the two.
for trouble in losses partitions; do
  case="$trouble alone"
  $trouble > script
  play
  trouble_ms=$cpu_ms
  for past in requests items clients leases lapsed_leases; do
    case="$past, $trouble"
    { $past; echo 'wait 2s'; } > script
    play
    allowed_ms=$((3 * (trouble_ms + cpu_ms) + 1000))
    $trouble >> script
    play
    test "$cpu_ms" -le "$allowed_ms" || fail "it took $cpu_ms ms, where $allowed_ms are allowed"
    expect_views 1000
  done
done
