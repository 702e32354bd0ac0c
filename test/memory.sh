#!/bin/sh
# Runs the built program, $PROGRAM, on slow networks, and looks at how much memory it takes.
set -eu
. "$(dirname "$0")/peak"

perfect_network() { printf 'loss 0%%\nduplication 0%%\ndelay 1ms\n'; }

# Leaves the queue empty, and the log long.
jobs_done() { awk -v count="$1" 'BEGIN { for (i = 0; i < count; i++) print "push 1 job" i "\npop" }'; }

# A failover or a recovery, after 100,000 requests.
for trouble in 'restart 0' 'crash 0' 'restart 2'; do
  for delay in 1ms 200ms 1s 2s; do
    case="$trouble at $delay"
    { perfect_network; jobs_done 50000; printf 'delay %s\n%s\npop\nwait 120s\n' $delay "$trouble"; } > script
    play
    test "$peak" -lt 250 || fail "it took $peak MB"
    test "$(grep -c 'pop -> empty' out)" = 1 || fail 'the pop is wrong'
    test "$trouble" = 'crash 0' || grep -q "node ${trouble#* } recovers" out || fail 'no recovery'
  done
done

# `$1` prints a script for the delay that it's given. Expects that it takes little more memory on a
# slow network than on a fast one, and that no node is left recovering.
expect_level() {
  "$1" 1ms > script
  play
  allowed=$((peak * 3 / 2 + 20))
  for delay in 2s '1ms 2s'; do
    "$1" "$delay" > script
    play
    test "$peak" -le "$allowed" || fail "it took $peak MB at $delay, where $allowed are allowed"
    if grep -q 'is recovering' out; then fail "no recovery at $delay"; fi
  done
}

# Each way in which a node comes to need a long log: node 1 has missed all of it, and is next in
# line. The log either stands still meanwhile, or grows at every tick.
long_log() {
  echo "nodes $nodes"
  perfect_network
  echo 'partition 1'
  jobs_done 15000
  printf 'heal\nloss 10%%\nduplication 5%%\ndelay %s\n%s\n' "$1" "$trouble"
  awk -v count="$clients" 'BEGIN { for (i = 0; i < count; i++) print "c" i ": pop\nwait 10ms" }'
  printf 'wait 60s\ndelay 1ms\nheal\nwait 60s\n'
}

for nodes in 3 5; do
  for trouble in 'heal' 'crash 0' 'restart 0' 'restart 1' 'restart 2' 'partition 0'; do
    for clients in 1 1000; do
      case="$nodes nodes, $trouble, $clients clients"
      expect_level long_log
    done
  done
done

# A log can be large without being long.
long_names() {
  awk 'BEGIN { for (name = "x"; length(name) < 100000;) name = name name; for (i = 0; i < 20; i++) print "push 1 " name }'
  printf 'delay %s\nrestart 0\nwait 120s\n' "$1"
}

case='long names'
expect_level long_names
