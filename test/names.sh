#!/bin/sh
# Runs the built program, $PROGRAM, with long names on slow networks, and looks at how much memory
# it takes.
set -eu
. "$(dirname "$0")/peak"

# Prints the line `$1` for each of `clients` clients, with @ for the client, and NAME for a name of
# `bytes` bytes.
each() {
  awk -v line="$1" -v clients="$clients" -v bytes="$bytes" 'BEGIN {
    for (name = "x"; length(name) < bytes;) name = name name
    sub(/NAME/, substr(name, 1, bytes), line)
    for (i = 0; i < clients; i++) print (line ~ /^@/ ? "c" i substr(line, 2) : line)
  }'
}

pushes() { echo "delay $1"; each '@: push 1 NAME'; }
pops() { each 'push 1 NAME'; echo "delay $1"; each '@: pop'; }

clients=2000 bytes=4000
for requests in pushes pops; do
  for delay in 200ms 2s 4s '1ms 4s'; do
    case="$requests at $delay"
    { $requests "$delay"; echo 'wait 120s'; } > script
    play
    test "$peak" -lt 150 || fail "it took $peak MB"
  done
done
