#!/bin/sh
# Runs the built program, $PROGRAM, with long logs on slow networks, and looks at how much memory
# it takes.
set -eu
. "$(dirname "$0")/helpers"

perfect_network() { printf 'loss 0%%\nduplication 0%%\ndelay 1ms\n'; }

# A failover or a recovery, after 100,000 requests.
for trouble in 'restart 0' 'crash 0' 'restart 2'; do
  for delay in 1ms 200ms 1s 2s; do
    case="$trouble at $delay"
    { perfect_network; jobs_done 50000; printf 'delay %s\n%s\npop\nwait 120s\n' $delay "$trouble"; } > script
    play
    expect_memory_under 250
    test "$(grep -c 'pop -> empty' out)" = 1 || fail 'the pop is wrong'
    test "$trouble" = 'crash 0' || grep -q "node ${trouble#* } recovers" out || fail 'no recovery'
  done
done

# Each way in which a node comes to need a long log: node 1 has missed all of it, and is next in
# line. The log either stands still meanwhile, or grows at every tick.
long_log() {
  echo "nodes $nodes"
  perfect_network
  echo 'partition 1'
  jobs_done 15000
  printf 'heal\nloss 10%%\nduplication 5%%\ndelay %s\n%s\n' "$1" "$trouble"
  awk -v count="$clients" 'BEGIN { for (i = 0; i < count; i++) print "c" i ": pop\nwait 10ms" }'
  printf 'wait 60s\ndelay 1ms\nheal\nwait 60s\n'
}

for nodes in 3 5; do
  for trouble in 'heal' 'crash 0' 'restart 0' 'restart 1' 'restart 2' 'partition 0'; do
    for clients in 1 1000; do
      case="$nodes nodes, $trouble, $clients clients"
      expect_level_memory long_log 1ms 2s '1ms 2s'
    done
  done
done
