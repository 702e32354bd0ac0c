#!/bin/sh
# Runs the built program, $PROGRAM, through thousands of views with a long log. Each run takes a few
# seconds, and would take a minute or more if a view change's cost grew with the log.
set -eu

jobs_done() { awk -v count="$1" 'BEGIN { for (i = 0; i < count; i++) print "push 1 job" i "\npop" }'; }

# Plays the file `script`, and expects that it pops this many jobs, in 2,000 views or more.
expect() {
  timeout 30 "$PROGRAM" script > out || { echo "exit code $?, for: $case"; exit 1; }
  test "$(grep -c 'pop -> job' out)" = "$1"
  test "$(grep -c ' starts, ' out)" -ge 2000
}

case='requests under heavy loss'
{ echo 'loss 60%'; jobs_done 50000; } > script
expect 50000

case='heavy loss after the requests'
{ jobs_done 100000; printf 'loss 60%%\nwait 3600s\n'; } > script
expect 100000
