#!/bin/sh
# Runs the built program, $PROGRAM, with 500 cancels on a queue of 50,000 items, and compares what's
# left with what sort gives. Each run takes a few seconds at most.
set -eu
. "$(dirname "$0")/helpers"
time_limit=45

# There are 5,000 names, with ten items each. Every tenth name is canceled.
awk 'BEGIN { for (i = 0; i < 50000; i++) print "push " (i * 7919) % 101 " job" i % 5000 }' > pushes
grep -v '0$' pushes | sort -s -k2,2nr | awk '{ print $3, "(priority", $2 ")" } END { print "empty" }' > expected

for trouble in 'heal' 'restart 0' 'partition 0'; do
  case="cancels, $trouble"
  {
    cat pushes
    awk -v trouble="$trouble" 'BEGIN {
      for (i = 0; i < 500; i++) { if (i == 250) print trouble; print "cancel job" i * 10 }
      for (i = 0; i <= 45000; i++) print "pop"
    }'
  } > script

  play
  test "$(grep -c ' -> removed 10 items$' out)" = 500
  sed -n 's/.* pop -> //p' out | cmp - expected
done

# One cancel can empty the queue.
{ sed 's/job.*/spam/' pushes; printf 'cancel spam\npop\n'; } | timeout "$time_limit" "$PROGRAM" > out
grep -q 'cancel spam -> removed 50,000 items$' out
grep -q 'pop -> empty$' out
