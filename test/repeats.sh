#!/bin/sh
# Runs the built program, $PROGRAM, where many clients or nodes say the same thing again and again
# over a slow network, and looks at how much memory it takes.
set -eu
. "$(dirname "$0")/peak"

crowd() { awk -v size="$1" 'BEGIN { for (i = 0; i < size; i++) print "c" i ": push 1 job" i }'; }

case='a crowd at 2s'
{ echo 'delay 2s'; crowd 30000; echo 'wait 60s'; } > script
play
test "$peak" -lt 250 || fail "it took $peak MB"

case='a large cluster at 2s'
printf 'nodes 151\ndelay 2s\nrestart 0\npop\nwait 120s\n' > script
play
test "$peak" -lt 250 || fail "it took $peak MB"
grep -q 'node 0 recovers' out || fail 'no recovery'
