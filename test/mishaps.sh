#!/bin/sh
# Tries the built program with what the simulated machine doesn't have: devices and real pipes.
set -eu

"$PROGRAM" invent book --recipes 30 > /dev/null

# Every command reports a full disk under its output in the same way.
for command in 'ask what is in dal' 'list' 'list --book book' 'invent other --recipes 2'; do
  code=0
  "$PROGRAM" $command > /dev/full 2> err || code=$?
  echo "$command: $code"
  test "$code" -eq 2
  grep -qx 'oracle: "standard output": the disk is full' err
done
