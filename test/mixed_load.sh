#!/bin/sh
# Invents and saves a cookbook, reloads it and puts mixed questions to it, at two sizes. All that's
# printed must be what the first release printed, which measured every dish for every question.
set -eu

# Writes $1 questions about the $2 recipes on standard input. Of every 100, 45 ask what's like a
# dish, 45 are analogies, 8 ask for a recipe and 2 misspell a name.
questions() {
  awk -F ': |, | [(]' -v count="$1" -v recipes="$2" '
    function below(n) { state = state * 48271 % 2147483647; return state % n }
    function misspelt(word,  at) {
      at = below(length(word))
      return substr(word, 1, at) substr("qe", 1, below(3)) substr(word, at + 2)
    }
    BEGIN {
      state = 1
      for (i = 0; i < 2 * count; i++) { dish[i] = 1 + below(recipes); wanted[dish[i]] = 1 }
    }
    NR in wanted { name[NR] = $1; part[NR] = $(2 + 2 * below((NF - 1) / 2)) }
    END {
      for (i = 0; i < count; i++) {
        a = dish[2 * i]; b = dish[2 * i + 1]; form = below(200)
        if (form < 90) print "What is like " name[a] "?"
        else if (form < 135) print "What plays " part[a] "\047s part in " name[b] "?"
        else if (form < 180) print part[a] " is to " name[a] " as what is to " name[b] "?"
        else if (form < 196) print "What is in " name[a] "?"
        else if (form < 199) print "What is like " misspelt(name[a]) "?"
        else print "What plays " misspelt(part[a]) "\047s part in " name[b] "?"
      }
    }'
}

# Takes the numbers of recipes and questions, and the checksums of the recipes and the answers.
check() {
  "$PROGRAM" invent book --recipes "$1" > /dev/null
  "$PROGRAM" list --book book > recipes
  test "$(cksum < recipes)" = "$3"
  questions "$2" "$1" < recipes > asked

  code=0
  "$PROGRAM" ask --book book < asked > answers 2>&1 || code=$?
  test "$code" -eq 1
  test "$(cksum < answers)" = "$4"

  # A pipe delivers the questions in other pieces than a file does.
  cat asked | "$PROGRAM" ask --book book 2>&1 | cmp - answers
}

check 50000 6000 '1622366458 6559267' '1055441790 2302963'
check 500000 600 '4197799735 69901885' '3176711447 254137'
