#!/bin/sh
# Tries the built program, $PROGRAM, on what a simulated machine can't show.
set -eu

"$PROGRAM" 0 1 2 --derivative 2 > out
grep -qF 'Derivative 2 at 1, from 3 of 3 sensors' out

# A warning that can't be written doesn't change the exit code.
if [ -w /dev/full ]; then
  "$PROGRAM" 2 1 0 --shift 0 > out 2> /dev/full
  grep -qF 'Rounding error   1 f^(1)' out
fi
