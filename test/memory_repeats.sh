#!/bin/sh
# Runs the built program, $PROGRAM, where many clients or nodes say the same thing again and again
# over a slow network, and looks at how much memory it takes.
set -eu
. "$(dirname "$0")/helpers"

case='a crowd at 2s'
{ echo 'delay 2s'; crowd 30000 'push 1 job%d'; echo 'wait 60s'; } > script
play
expect_memory_under 250

case='a large cluster at 2s'
printf 'nodes 151\ndelay 2s\nrestart 0\npop\nwait 120s\n' > script
play
expect_memory_under 250
grep -q 'node 0 recovers' out || fail 'no recovery'

# Below, four times the delay takes little more memory, and all is answered and recovered once the
# network is back to normal.
then_mend() { printf 'wait 8s\nloss 100%%\nwait 3s\nloss 10%%\ndelay 1ms 10ms\nheal\nwait 20s\n'; }

many_clients() { printf 'delay %s\n%s\n' "$1" "$trouble"; crowd 10000 'push 1 job%d'; then_mend; }

for trouble in 'heal' 'restart 0' 'partition 0'; do
  case="a crowd, $trouble"
  expect_level_memory many_clients 1s 4s '2s 4s'
done

many_nodes() { printf 'nodes 71\ndelay %s\n%s\nann: pop\n' "$1" "$trouble"; then_mend; }

for trouble in 'crash 0' "restart $(seq -s ' ' 0 34)" "partition $(seq -s ' ' 0 34)"; do
  case="a large cluster, $trouble"
  expect_level_memory many_nodes 1s 4s '2s 4s'
done
