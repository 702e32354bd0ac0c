# What the scripts here share. A script sets `case`, to name what it's playing, and may set
# `time_limit`, to the seconds that each run may take.

fail() { echo "$1, for: $case"; exit 1; }

# Plays the file `script` into the file `out`, and expects the exit code $1, or else 0. Sets
# `peak_mb` to the memory that it took, and `cpu_ms` to its processor time.
play() {
  usage=$(python3 -c '
import resource, subprocess, sys
program, limit = sys.argv[1], int(sys.argv[2]) or None
code = subprocess.run([program, "script"], stdout=open("out", "w"), timeout=limit).returncode
usage = resource.getrusage(resource.RUSAGE_CHILDREN)
print(code, usage.ru_maxrss // 1024, int(usage.ru_utime * 1000))' "$PROGRAM" "${time_limit:-0}") ||
    fail "it didn't finish"
  set -- "${1:-0}" $usage
  test "$2" = "$1" || fail "its exit code was $2"
  peak_mb=$3 cpu_ms=$4
}

# Expects that the last run took less than $1 MB.
expect_memory_under() { test "$peak_mb" -lt "$1" || fail "it took $peak_mb MB"; }

# The function $1 prints a script for the delay that it's given, and the other arguments are delays.
# Expects that none takes much more memory than the first, and that no node is left recovering.
expect_level_memory() {
  print_script=$1 allowed_mb=
  shift
  for delay in "$@"; do
    "$print_script" "$delay" > script
    play
    allowed_mb=${allowed_mb:-$((peak_mb * 3 / 2 + 20))}
    test "$peak_mb" -le "$allowed_mb" || fail "it took $peak_mb MB at $delay, where $allowed_mb are allowed"
    if grep -q 'is recovering' out; then fail "no recovery at $delay"; fi
  done
}

# The rest print lines of a script.

# Hands the request $2 to each of $1 clients. Any %d in it is the client's number.
crowd() {
  awk -v size="$1" -v request="$2" 'BEGIN { for (i = 0; i < size; i++) printf "c%d: " request "\n", i, i }'
}

# Pushes $1 jobs, of several priorities.
jobs_waiting() { awk -v count="$1" 'BEGIN { for (i = 0; i < count; i++) print "push " i % 7 " job" i }'; }

# Pushes and pops $1 jobs, which leaves the queue empty, and the log long.
jobs_done() { awk -v count="$1" 'BEGIN { for (i = 0; i < count; i++) print "push 1 job" i "\npop" }'; }
