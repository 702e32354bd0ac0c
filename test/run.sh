#!/bin/sh
# Runs the built program, $PROGRAM, on a long script, and compares its pops with what sort gives.
set -eu

awk 'BEGIN {
  print "nodes 5"
  print "loss 20%"
  for (i = 0; i < 100000; i++) {
    if (i < 50000) print "push " (i * 7919) % 100 " item" i; else print "pop"
    if (i % 2500 == 0) print "restart " (i / 2500) % 5
  }
  print "pop"
}' > script

"$PROGRAM" script > out
awk '$1 == "push" { print $2, $3 }' script | sort -s -k1,1nr | cut -d' ' -f2 > expected
echo empty >> expected
awk '$2 == "pop" { print $4 }' out | cmp - expected
test "$(grep -c ' recovers into ' out)" = 40

# A crowd of clients all push at once, as the primary restarts.
awk 'BEGIN { for (i = 0; i < 20000; i++) print "c" i ": push 1 item" i; print "wait 9ms\nrestart 0" }' > script
"$PROGRAM" script > out
grep -q 'is the primary of view [0-9]*, with 20,000 items' out

# The largest cluster survives the loss of all but a majority.
{ echo 'nodes 255'; echo 'push 1 kept'; echo "restart $(seq -s ' ' 128 254)"; echo pop; } > script
"$PROGRAM" script > out
grep -q 'pop -> kept' out
test "$(grep -c ' recovers into ' out)" = 127

# Bytes that aren't text are refused.
code=0
printf 'push 1 \377\n' | "$PROGRAM" 2> err || code=$?
test "$code" = 2
grep -q "isn't UTF-8" err
