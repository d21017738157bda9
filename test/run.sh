#!/bin/sh
# Tries the built program, $PROGRAM, on what a simulated machine can't show.
set -eu

"$PROGRAM" 0 1 2 --derivative 2 > out
grep -qF 'Derivative 2 at 1, from 3 of 3 sensors' out

if [ -w /dev/full ]; then
  for arguments in '0 1' --help -h; do
    code=0
    "$PROGRAM" $arguments > /dev/full 2> err || code=$?
    [ "$code" = 3 ]
    grep -qF 'output was lost' err
  done

  # A warning that can't be written doesn't change the exit code.
  "$PROGRAM" 2 1 0 --shift 0 > out 2> /dev/full
  grep -qF 'Rounding error   1 f^(1)' out
fi
