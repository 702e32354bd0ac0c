#!/bin/sh
# Runs the built program, $PROGRAM, with long names on slow networks, and looks at how much memory
# it takes.
set -eu
. "$(dirname "$0")/peak"

# Prints the line `$1` for each of `clients` clients, with @ for the client, and NAME for a name of
# `bytes` bytes.
each() {
  awk -v line="$1" -v clients="$clients" -v bytes="$bytes" 'BEGIN {
    for (name = "x"; length(name) < bytes;) name = name name
    sub(/NAME/, substr(name, 1, bytes), line)
    for (i = 0; i < clients; i++) print (line ~ /^@/ ? "c" i substr(line, 2) : line)
  }'
}

pushes() { echo "delay $1"; each '@: push 1 NAME'; }
pops() { each 'push 1 NAME'; echo "delay $1"; each '@: pop'; }

clients=2000 bytes=4000
for requests in pushes pops; do
  for delay in 200ms 2s 4s '1ms 4s'; do
    case="$requests at $delay"
    { $requests "$delay"; echo 'wait 120s'; } > script
    play
    test "$peak" -lt 150 || fail "it took $peak MB"
  done
done

takes() { each 'push 1 NAME'; echo "delay $1"; each '@: take 9999s'; }
second_takes() { takes 1ms; printf 'wait 1s\ndelay %s\n' "$1"; each '@: take 1s'; }
cancels() { echo "delay $1"; each '@: cancel NAME'; }

# Every request or answer that has a name, with few enough clients that only the names could count.
for requests in pushes pops takes second_takes cancels; do
  for size in '3 3 1000000' '9 100 20000'; do
    set -- $size
    clients=$2 bytes=$3 allowed=
    for delay in 1ms 4s '1ms 4s'; do
      case="$clients $requests of $bytes bytes on $1 nodes, at $delay"
      { echo "nodes $1"; $requests "$delay"; printf 'wait 60s\nrestart 1\nwait 120s\n'; } > script
      play
      allowed=${allowed:-$((peak * 3 / 2 + 20))}
      test "$peak" -le "$allowed" || fail "it took $peak MB, where $allowed are allowed"
    done
  done
done
