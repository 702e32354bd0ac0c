#!/bin/sh
# Runs the built program, $PROGRAM, with very many clients. Each run takes a few seconds at most,
# and would take minutes if a step's cost grew with the number of clients.
set -eu
. "$(dirname "$0")/helpers"
time_limit=45

# Expects that the last run gave this many answers.
expect_answers() {
  test "$(grep ' -> ' out | grep -vc 'never answered')" = "$1" || fail 'the count of answers is wrong'
}

case="a crowd keeps asking a primary that can't commit"
{ printf 'nodes 2\ncrash 1\n'; crowd 60000 'push 1 item%d'; } > script
play 1
expect_answers 0

case="each push comes from a client that's never heard from again"
crowd 200000 'push 1 item%d' | awk '{ print; print "pop" }' > script
play
expect_answers 400000

# Whatever a crowd meets, and whatever follows it, the cost is the sum of the two.
for trouble in 'heal' 'partition 0' 'restart 0' 'crash 2' 'loss 30%'; do
  case="a crowd, $trouble"
  { echo "$trouble"; crowd 100000 'push 1 item%d'; printf 'wait 2s\nheal\nwait 10000s\n'; } > script
  awk 'BEGIN { for (i = 0; i < 50000; i++) print "last: pop" }' >> script
  play
  expect_answers 150000
done
