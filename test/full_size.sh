#!/bin/sh
# Saves fifty thousand recipes, reloads them and asks 600 questions. The answers are checked against
# the written recipes, and against those from the same cookbook when it was never saved.
set -eu

"$PROGRAM" invent book --recipes 50000 --seed 1 > /dev/null
"$PROGRAM" list --book book > recipes

# Asks, of 300 dishes from all through the book, what's like each and what plays a part in it.
awk -F ': |, ' '
  NR % 166 == 1 { source = $1; part = $(2 + asked % (NF - 1)) }
  NR % 166 == 83 && asked++ < 300 {
    split(part, pair, / \(/)
    print pair[1] " is to " source " as what is to " $1 "?" > "analogies"
    print "What is like " $1 "?" > "likenesses"
    expected = "Doubtful"
    for (i = 2; i <= NF; i++) {
      split($i, other, / \(/)
      if (other[2] == pair[2]) expected = other[1]
    }
    print expected > "expected"
  }
' recipes
cat analogies likenesses > questions
test "$(wc -l < questions)" -eq 600

# This takes well under a second on four cores.
started=$(date +%s)
"$PROGRAM" ask --book book < questions > answers
test $(($(date +%s) - started)) -le 10

"$PROGRAM" ask < questions | cmp - answers
sed -n -e 's/^In .* is played by \([^,]*\),.*/\1/p' -e 's/^\(Doubtful\):.*/\1/p' answers > given
diff expected given
test "$(grep -c '^The dish most like' answers)" -eq 300
