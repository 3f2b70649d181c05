#!/bin/sh
# Runs the built program, $PROGRAM, on the example. It starts in an empty folder.
set -eu

here=$(dirname "$0")
"$PROGRAM" "$here/../examples/blade.plan" "$here/../examples/blade.log" > out
diff "$here/blade.status" out

# A log isn't a plan.
code=0
"$PROGRAM" "$here/../examples/blade.log" "$here/../examples/blade.log" > out 2> err || code=$?
test "$code" = 1
test ! -s out
grep -q '^convoy: plan, line 1: expected place' err

# A report that can't be written doesn't pass for a whole one.
if [ -c /dev/full ]; then
  code=0
  "$PROGRAM" "$here/../examples/blade.plan" "$here/../examples/blade.log" > /dev/full 2> err || code=$?
  test "$code" = 3
  grep -q '^convoy: the output is incomplete' err
fi
