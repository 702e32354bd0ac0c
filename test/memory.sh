#!/bin/sh
# Runs the built program, $PROGRAM, on slow networks, and looks at how much memory it takes.
set -eu

fail() { echo "$1, for: $case"; exit 1; }

# Plays the file `script`, in which every request has to be answered, and sets `peak`, in MB.
play() {
  peak=$(python3 -c '
import resource, subprocess, sys
subprocess.run([sys.argv[1], "script"], stdout=open("out", "w"), check=True)
print(resource.getrusage(resource.RUSAGE_CHILDREN).ru_maxrss // 1024)' "$PROGRAM") || fail 'it failed'
}

perfect_network() { printf 'loss 0%%\nduplication 0%%\ndelay 1ms\n'; }

# Leaves the queue empty, and the log long.
jobs_done() { awk -v count="$1" 'BEGIN { for (i = 0; i < count; i++) print "push 1 job" i "\npop" }'; }

# A failover or a recovery, after 100,000 requests.
for trouble in 'restart 0' 'crash 0' 'restart 2'; do
  for delay in 1ms 200ms 1s 2s; do
    case="$trouble at $delay"
    { perfect_network; jobs_done 50000; printf 'delay %s\n%s\npop\nwait 120s\n' $delay "$trouble"; } > script
    play
    test "$peak" -lt 250 || fail "it took $peak MB"
    test "$(grep -c 'pop -> empty' out)" = 1 || fail 'the pop is wrong'
    test "$trouble" = 'crash 0' || grep -q "node ${trouble#* } recovers" out || fail 'no recovery'
  done
done
