#!/bin/sh
# Runs the built program, $PROGRAM, where many clients or nodes say the same thing again and again
# over a slow network, and looks at how much memory it takes.
set -eu
. "$(dirname "$0")/peak"

crowd() { awk -v size="$1" 'BEGIN { for (i = 0; i < size; i++) print "c" i ": push 1 job" i }'; }

case='a crowd at 2s'
{ echo 'delay 2s'; crowd 30000; echo 'wait 60s'; } > script
play
test "$peak" -lt 250 || fail "it took $peak MB"

case='a large cluster at 2s'
printf 'nodes 151\ndelay 2s\nrestart 0\npop\nwait 120s\n' > script
play
test "$peak" -lt 250 || fail "it took $peak MB"
grep -q 'node 0 recovers' out || fail 'no recovery'

# `$1` prints a script for the delay that it's given. Expects that four times the delay takes little
# more memory, and that all is answered and recovered once the network is back to normal.
expect_level() {
  allowed=
  for delay in 1s 4s '2s 4s'; do
    { "$1" "$delay"; printf 'wait 8s\nloss 100%%\nwait 3s\nloss 10%%\ndelay 1ms 10ms\nheal\nwait 20s\n'; } > script
    play
    allowed=${allowed:-$((peak * 3 / 2 + 20))}
    test "$peak" -le "$allowed" || fail "it took $peak MB at $delay, where $allowed are allowed"
    if grep -q 'is recovering' out; then fail "no recovery at $delay"; fi
  done
}

many_clients() { printf 'delay %s\n%s\n' "$1" "$trouble"; crowd 10000; }

for trouble in 'heal' 'restart 0' 'partition 0'; do
  case="a crowd, $trouble"
  expect_level many_clients
done

many_nodes() { printf 'nodes 71\ndelay %s\n%s\nann: pop\n' "$1" "$trouble"; }

for trouble in 'crash 0' "restart $(seq -s ' ' 0 34)" "partition $(seq -s ' ' 0 34)"; do
  case="a large cluster, $trouble"
  expect_level many_nodes
done
