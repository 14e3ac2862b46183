#!/bin/sh
# Tries the built program with what the simulated machine doesn't have: devices and real pipes.
set -eu

"$PROGRAM" invent book --recipes 30 > /dev/null

# Every command reports a full disk under its output in the same way.
for command in 'ask what is in dal' 'list' 'list --book book' 'invent other --recipes 2'; do
  code=0
  "$PROGRAM" $command > /dev/full 2> err || code=$?
  echo "$command: $code"
  test "$code" -eq 2
  grep -qx 'oracle: "standard output": the disk is full' err
done

# A huge file that isn't a cookbook is refused at its start, so its writer never gets to finish.
code=0
{ head -c 100000000 /dev/zero && touch finished; } 2> /dev/null \
  | "$PROGRAM" list --book /dev/stdin 2> err || code=$?
test "$code" -eq 2
grep -q "this isn't a cookbook" err
test ! -e finished

# A cookbook still opens if its first few bytes come by themselves.
"$PROGRAM" list --book book > recipes
{ head -c 3 book; sleep 0.2; tail -c +4 book; } | "$PROGRAM" list --book /dev/stdin | cmp - recipes

# Runs a command that must refuse its file without waiting on it.
expect_refusal() {
  code=0
  timeout 20 "$PROGRAM" "$@" < recipes > out 2> err || code=$?
  echo "$*: $code"
  test "$code" -eq 2
  test ! -s out
}

# No command saves to a folder, a pipe or a device.
mkdir folder
mkfifo pipe
ln -s pipe link
for name in folder pipe link /dev/zero /dev/null; do
  expect_refusal add "$name"
  expect_refusal rename "$name" basil herb
  if [ "$name" = /dev/null ]; then continue; fi
  expect_refusal invent "$name" --recipes 2
  grep -Eq "it's a (folder|pipe)" err
done

# /dev/null would lose a cook's recipes, but it may drop an invented book.
"$PROGRAM" invent /dev/null --recipes 2 | grep -qx 'Saved 2 recipes made from 11 ingredients.'

# If add's report is lost, it says so, and the recipes have still been saved.
code=0
"$PROGRAM" add unreported < recipes > /dev/full 2> err || code=$?
test "$code" -eq 2
grep -qx 'oracle: "standard output": the disk is full' err
"$PROGRAM" list --book unreported | cmp - recipes

# The same goes for rename's.
code=0
"$PROGRAM" rename unreported basil herb > /dev/full 2> err || code=$?
test "$code" -eq 2
grep -qx 'oracle: "standard output": the disk is full' err
"$PROGRAM" list --book unreported | grep -q '^pesto: herb (base)'

# A link that leads nowhere yet gets a new file.
ln -s later early
"$PROGRAM" invent early --recipes 30 > /dev/null
cmp later book

# No answer is lost when standard error's reader has gone. No pipe holds this many complaints.
{ yes x | head -n 10000; echo 'what is in dal'; } > questions
"$PROGRAM" ask --book book < questions 2>&1 > out | true
grep '^dal:' recipes | cmp - out
