# What the scripts that look at memory share. They set `case`, to name what they play.

fail() { echo "$1, for: $case"; exit 1; }

# Plays the file `script`, in which every request has to be answered, and sets `peak`, in MB.
play() {
  peak=$(python3 -c '
import resource, subprocess, sys
subprocess.run([sys.argv[1], "script"], stdout=open("out", "w"), check=True)
print(resource.getrusage(resource.RUSAGE_CHILDREN).ru_maxrss // 1024)' "$PROGRAM") || fail 'it failed'
}
