#!/bin/sh
# Runs the built program, $PROGRAM, with very many clients. Each run takes a few seconds at most,
# and would take minutes if a step's cost grew with the number of clients.
set -eu

# Plays the file `script`, and expects this exit code, and this many answers.
expect() {
  code=0
  timeout 45 "$PROGRAM" script > out || code=$?
  test "$code" = "$1" || { echo "exit code $code, for: $(head -2 script) ... $(tail -2 script)"; exit 1; }
  test "$(grep ' -> ' out | grep -vc 'never answered')" = "$2"
}

crowd() { awk -v size="$1" 'BEGIN { for (i = 0; i < size; i++) print "c" i ": push 1 item" i }'; }

# A crowd keeps asking a primary that can't commit.
{ printf 'nodes 2\ncrash 1\n'; crowd 60000; } > script
expect 1 0

# Each push comes from a client that's never heard from again.
crowd 200000 | awk '{ print; print "pop" }' > script
expect 0 400000

# Whatever a crowd meets, and whatever follows it, the cost is the sum of the two.
for trouble in 'heal' 'partition 0' 'restart 0' 'crash 2' 'loss 30%'; do
  { echo "$trouble"; crowd 100000; printf 'wait 2s\nheal\nwait 10000s\n'; } > script
  awk 'BEGIN { for (i = 0; i < 50000; i++) print "last: pop" }' >> script
  expect 0 150000
done
