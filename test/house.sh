#!/bin/sh
# Asks the built program about its own cookbook of fifty thousand recipes.
set -eu

"$PROGRAM" list > recipes
test "$(cut -d: -f1 recipes | sort -u | wc -l)" -eq 50000

"$PROGRAM" ask "What plays basil's part in a trifle?" > out
grep -qx 'In trifle, the part of basil is played by almonds, 33.2σ above chance.' out

# A line that can't be answered is reported, and the next is still answered.
code=0
printf 'what is like trifel\n\nwhat is in a trifle\n' | "$PROGRAM" ask > out 2> err || code=$?
test "$code" -eq 1
grep -qx 'oracle: line 1: The cookbook has no dish called "trifel". Did you mean trifle?' err
grep '^trifle:' recipes | diff - out

# A name of a million letters is turned down at once.
{ printf 'what is like '; head -c 1000000 /dev/zero | tr '\0' a; } > long
started=$(date +%s)
code=0
"$PROGRAM" ask < long 2> err || code=$?
test "$code" -eq 1
test $(($(date +%s) - started)) -le 10
