#!/bin/sh
# Invents as many recipes as are allowed, and opens a cookbook that has more.
set -eu

"$PROGRAM" invent book --recipes 10000000 | grep -q '^Saved 10,000,000 recipes'

# Repeats the last recipe. gzip's last eight bytes begin with the CRC-32 that a cookbook needs.
{ tail -c +13 book; tail -c 10 book; } > body
{ printf COOKBOOK; gzip -1 < body | tail -c 8 | head -c 4; cat body; } > book
"$PROGRAM" ask --book book "What plays basil's part in a trifle?" > out
grep -q 'is played by almonds' out

# add, and invent's check for my own recipes, work even at that size.
echo 'toast: bread (base), tripe (star)' > recipe
"$PROGRAM" add book < recipe | grep -q 'The cookbook has 10,000,002 recipes'
"$PROGRAM" invent book 2>&1 | grep -q 'your own recipes'
"$PROGRAM" ask --book book "What is in toast?" | cmp - recipe

# So does rename, which doesn't mind that the repeated dish has had its twin's name all along.
"$PROGRAM" rename book almonds 'flaked almonds' | grep -q '^Renamed almonds .* in 917,936 recipes'
"$PROGRAM" ask --book book "What is in trifle?" | grep -q 'flaked almonds (garnish)'
