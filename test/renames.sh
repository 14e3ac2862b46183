#!/bin/sh
# Renames ingredients with the built program: in the house cookbook, and from many runs at once.
set -eu

"$PROGRAM" invent book > /dev/null
cp book original
"$PROGRAM" list --book book > recipes
awk -F ': ' 'NR % 250 == 1 {
  print "What is like " $1 "?"
  print "What plays almonds\047s part in " $1 "?"
}' recipes > questions
"$PROGRAM" ask --book book < questions > answers

# Only the word changes, in every recipe and answer.
"$PROGRAM" rename book almonds 'flaked almonds' > out
grep -qx 'Renamed almonds to flaked almonds in 4,721 recipes.' out
test "$(grep -c ' almonds (' recipes)" -eq 4721
reword() { sed 's/almonds/flaked almonds/g' "$1"; }
"$PROGRAM" list --book book > out
reword recipes | cmp - out
reword questions | "$PROGRAM" ask --book book > out
reword answers | cmp - out

# The book already has a plum and ginger crumble, among others.
cp book renamed
code=0
"$PROGRAM" rename book damson 'plum and ginger' > out 2> err || code=$?
test "$code" -eq 1
test ! -s out
grep -q 'two dishes called plum and ginger' err
cmp book renamed

# The longest name that's accepted leaves a cookbook that can be copied, and one more is refused.
longest=$(awk -F ': ' '$1 ~ /almonds/ && length($1) > most { most = length($1) } END { print most }' recipes)
word=$(head -c $((200 - longest + 7)) /dev/zero | tr '\0' x)
code=0
"$PROGRAM" rename book 'flaked almonds' "${word}x" 2> err || code=$?
test "$code" -eq 1
grep -q 'more than 200 characters' err
cmp book renamed
"$PROGRAM" rename book 'flaked almonds' "$word" > /dev/null
"$PROGRAM" list --book book | "$PROGRAM" add copy | grep -q '^Added 50,000,'

"$PROGRAM" rename book "$word" almonds > /dev/null
cmp book original

# Whichever way these runs meet, none undoes another.
for food in basil lemon lime mint rice honey sponge cream; do
  "$PROGRAM" rename book $food "my $food" > "renamed.$food" &
  echo "$food dish: bread (base), ham (star)" | "$PROGRAM" add book > /dev/null &
done
wait
test "$(cat renamed.* | grep -c '^Renamed')" -eq 8
"$PROGRAM" list --book book > out
test "$(grep -c ' dish: bread (base), ham (star)$' out)" -eq 8
test "$(grep -o 'my [a-z]* (' out | sort -u | wc -l)" -eq 8
