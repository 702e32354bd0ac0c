#!/bin/sh
# Runs the built program, $PROGRAM, with standard streams that it can't use.
set -eu

# Bytes that aren't text are refused.
code=0
printf 'push 1 \377\n' | "$PROGRAM" 2> err || code=$?
test "$code" = 2
grep -q "isn't UTF-8" err

# Output that can't be written gives exit code 101.
code=0
echo pop | "$PROGRAM" > /dev/full 2> err || code=$?
test "$code" = 101
grep -q "couldn't write" err
