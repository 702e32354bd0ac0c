#!/bin/sh
# Runs the built program, $PROGRAM, with restarts in a long script, a large crowd and the largest
# cluster, and checks that no item is lost. The long script's pops are compared with what sort gives.
set -eu
. "$(dirname "$0")/helpers"

case='a long script, whose nodes restart in turn'
awk 'BEGIN {
  print "nodes 5"
  print "loss 20%"
  for (i = 0; i < 100000; i++) {
    if (i < 50000) print "push " (i * 7919) % 100 " item" i; else print "pop"
    if (i % 2500 == 0) print "restart " (i / 2500) % 5
  }
  print "pop"
}' > script

play
awk '$1 == "push" { print $2, $3 }' script | sort -s -k1,1nr | cut -d' ' -f2 > expected
echo empty >> expected
awk '$2 == "pop" { print $4 }' out | cmp - expected
test "$(grep -c ' recovers into ' out)" = 40

case='a crowd pushes at once, as the primary restarts'
{ crowd 20000 'push 1 item%d'; printf 'wait 9ms\nrestart 0\n'; } > script
play
grep -q 'is the primary of view [0-9]*, with 20,000 items' out

case='the largest cluster loses all but a majority'
{ echo 'nodes 255'; echo 'push 1 kept'; echo "restart $(seq -s ' ' 128 254)"; echo pop; } > script
play
grep -q 'pop -> kept' out
test "$(grep -c ' recovers into ' out)" = 127
