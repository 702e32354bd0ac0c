#!/bin/sh
# Runs the built program, $PROGRAM, through thousands of views with a long log. Each run takes a few
# seconds, and would take a minute or more if a view change's cost grew with the log.
set -eu

jobs_done() { awk -v count="$1" 'BEGIN { for (i = 0; i < count; i++) print "push 1 job" i "\npop" }'; }

# Plays the file `script`, and expects that it pops this many jobs, in 2,000 views or more.
expect() {
  timeout 30 "$PROGRAM" script > out || { echo "exit code $?, for: $case"; exit 1; }
  test "$(grep -c 'pop -> job' out)" = "$1"
  test "$(grep -c ' starts, ' out)" -ge 2000
}

case='requests under heavy loss'
{ echo 'loss 60%'; jobs_done 50000; } > script
expect 50000

case='heavy loss after the requests'
{ jobs_done 100000; printf 'loss 60%%\nwait 3600s\n'; } > script
expect 100000

# Prints how many milliseconds of processor time the script on standard input takes.
cost() {
  python3 -c '
import resource, subprocess, sys
subprocess.run([sys.argv[1]], stdout=open("out", "w"), check=True, timeout=30)
print(int(resource.getrusage(resource.RUSAGE_CHILDREN).ru_utime * 1000))' "$PROGRAM"
}

# Each thing that a node may have a lot of.
requests() { jobs_done 25000; }
items() { awk 'BEGIN { for (i = 0; i < 50000; i++) print "push " i % 7 " job" i }'; }
workers() { awk -v request="$1" 'BEGIN { for (i = 0; i < 50000; i++) print "c" i ": " request }'; }
clients() { workers pop; }
leases() { items; workers 'take 9999s'; }
lapsed_leases() { items; workers 'take 5s'; }

# Each way to go through a thousand views or more.
losses() { printf 'loss 60%%\nwait 2000s\n'; }
partitions() {
  awk 'BEGIN { for (i = 0; i < 2000; i++) print "partition " i % 3 "\nwait 300ms\nheal\nwait 50ms" }'
}

# Whatever the nodes hold, and whatever makes the views change, the cost is the sum of the two.
for trouble in losses partitions; do
  alone=$($trouble | cost)
  for past in requests items clients leases lapsed_leases; do
    { $past; echo 'wait 2s'; } > script
    allowed=$((3 * (alone + $(cost < script)) + 1000))
    both=$({ cat script; $trouble; } | cost)
    test "$both" -le "$allowed" || { echo "$past, $trouble: $both ms, where $allowed are allowed"; exit 1; }
    test "$(grep -c ' starts, ' out)" -ge 1000
  done
done
