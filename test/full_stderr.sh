#!/bin/sh
# Runs the built program with a standard error that's on a full disk, or closed.
set -eu

examples=$(cd "$(dirname "$0")/../examples" && pwd)

# Two of the rack's three samples are discarded.
code=0
"$PROGRAM" "$examples/rack.dump" > report 2> /dev/full || code=$?
test "$code" = 3
test ! -s report

code=0
"$PROGRAM" "$examples/rack.dump" > report 2>&- || code=$?
test "$code" = 3
test ! -s report

# This run has nothing to say there.
"$PROGRAM" --limit 10000 "$examples/spare.dump" > report 2> /dev/full
grep -q '^Accepted samples: 3$' report
