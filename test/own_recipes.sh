#!/bin/sh
# Adds recipes with the built program: a copy of the house cookbook, fifty thousand of a cook's own,
# and a few from each of many runs at once.
set -eu

# A copy gives the house cookbook's answers.
"$PROGRAM" list | tee recipes | "$PROGRAM" add copy > out
"$PROGRAM" list --book copy | cmp - recipes
awk -F ': ' 'NR % 500 == 1 {
  print "What is like " $1 "?"
  print "What plays basil\047s part in " $1 "?"
}' recipes > questions
"$PROGRAM" ask < questions > answers
"$PROGRAM" ask --book copy < questions | cmp - answers

# Each recipe has two to seven of 2,000 ingredients, and any of them may play any role.
awk 'function below(n) { state = state * 48271 % 2147483647; return state % n }
  BEGIN {
    state = 1
    split("base star sauce seasoning tang crunch garnish", roles)
    for (dish = 0; dish < 50000; dish++) {
      line = ""; wanted = 2 + below(6); food = below(2000)
      for (role = 1; role <= 7; role++) {
        if (below(8 - role) >= wanted) continue
        wanted--
        food = (food + 1 + below(280)) % 2000
        line = line ", food " food " (" roles[role] ")"
      }
      print "dish " dish ":" substr(line, 2)
      if (dish % 250) continue
      print "What is like dish " dish "?" > "own_questions"
      print "What plays food " food "\047s part in dish " dish "?" > "own_questions"
    }
  }' > own

# This takes half a second, but 12 in a plain `stet test`'s slower build beside the other scripts.
started=$(date +%s)
"$PROGRAM" add book < own > out
"$PROGRAM" ask --book book < own_questions > answers
test $(($(date +%s) - started)) -le 30

test "$(grep -c '^New ingredient: food [0-9]*$' out)" -eq 2000
grep -qx 'Added 50,000, replaced 0, unchanged 0. The cookbook has 50,000 recipes.' out
"$PROGRAM" list --book book | cmp - own
test "$(grep -c '^The dish most like' answers)" -eq 200
test "$(grep -c '^In .* the part of \(.*\) is played by \1,' answers)" -eq 200

# With nothing to change, the file isn't replaced.
ln book same
"$PROGRAM" add book < own | grep -q '^Added 0, replaced 0, unchanged 50,000'
test book -ef same

# Whichever way these runs meet, every add succeeds and no invent undoes one.
ln -s shared link
for run in $(seq 12); do
  for name in shared link; do
    echo "$name $run: bread (base), ham (star)" | "$PROGRAM" add $name > "added.$name.$run" &
  done
  "$PROGRAM" invent shared --recipes 20000 > /dev/null 2>&1 &
done
wait
test "$(cat added.* | grep -c '^Added 1,')" -eq 24
test "$("$PROGRAM" list --book shared | grep -c ': bread (base), ham (star)$')" -eq 24
