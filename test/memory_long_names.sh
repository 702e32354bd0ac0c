#!/bin/sh
# Runs the built program, $PROGRAM, with long names on slow networks, and looks at how much memory
# it takes.
set -eu
. "$(dirname "$0")/helpers"

# Prints the line `$1` for each of `clients` clients, with @ for the client, and NAME for a name of
# `bytes` bytes.
for_each_client() {
  awk -v line="$1" -v clients="$clients" -v bytes="$bytes" 'BEGIN {
    for (name = "x"; length(name) < bytes;) name = name name
    sub(/NAME/, substr(name, 1, bytes), line)
    for (i = 0; i < clients; i++) print (line ~ /^@/ ? "c" i substr(line, 2) : line)
  }'
}

pushes() { echo "delay $1"; for_each_client '@: push 1 NAME'; }
pops() { for_each_client 'push 1 NAME'; echo "delay $1"; for_each_client '@: pop'; }

clients=2000 bytes=4000
for requests in pushes pops; do
  for delay in 200ms 2s 4s '1ms 4s'; do
    case="$requests at $delay"
    { $requests "$delay"; echo 'wait 120s'; } > script
    play
    expect_memory_under 150
  done
done

takes() { for_each_client 'push 1 NAME'; echo "delay $1"; for_each_client '@: take 9999s'; }
second_takes() { takes 1ms; printf 'wait 1s\ndelay %s\n' "$1"; for_each_client '@: take 1s'; }
cancels() { echo "delay $1"; for_each_client '@: cancel NAME'; }
with_restart() { echo "nodes $nodes"; $requests "$1"; printf 'wait 60s\nrestart 1\nwait 120s\n'; }

# Every request or answer that has a name, with few enough clients that only the names could count.
for requests in pushes pops takes second_takes cancels; do
  for size in '3 3 1000000' '9 100 20000'; do
    set -- $size
    nodes=$1 clients=$2 bytes=$3
    case="$clients $requests of $bytes bytes on $nodes nodes"
    expect_level_memory with_restart 1ms 4s '1ms 4s'
  done
done

# A log can be large without being long.
large_log() {
  awk 'BEGIN { for (name = "x"; length(name) < 100000;) name = name name; for (i = 0; i < 20; i++) print "push 1 " name }'
  printf 'delay %s\nrestart 0\nwait 120s\n' "$1"
}

case='a short log of long names'
expect_level_memory large_log 1ms 2s '1ms 2s'
