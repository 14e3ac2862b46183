#!/bin/sh
# Invents and saves a cookbook, reloads it and puts mixed questions to it, at two sizes. All that's
# printed must be what the first release printed, which measured every dish for every question,
# except that an analogy that names no dish to start from now chooses another.
set -eu

# Writes $1 questions about the $2 recipes on standard input. Of every 100, 45 ask what's like a
# dish, 45 are analogies, 8 ask for a recipe and 2 misspell a name.
questions() {
  awk -F ': |, | [(]' -v count="$1" -v recipes="$2" '
    function below(n) { state = state * 48271 % 2147483647; return state % n }
    function misspelt(word,  at) {
      at = below(length(word))
      return substr(word, 1, at) substr("qe", 1, below(3)) substr(word, at + 2)
    }
    BEGIN {
      state = 1
      for (i = 0; i < 2 * count; i++) { dish[i] = 1 + below(recipes); wanted[dish[i]] = 1 }
    }
    NR in wanted { name[NR] = $1; part[NR] = $(2 + 2 * below((NF - 1) / 2)) }
    END {
      for (i = 0; i < count; i++) {
        a = dish[2 * i]; b = dish[2 * i + 1]; form = below(200)
        if (form < 90) print "What is like " name[a] "?"
        else if (form < 135) print "What plays " part[a] "\047s part in " name[b] "?"
        else if (form < 180) print part[a] " is to " name[a] " as what is to " name[b] "?"
        else if (form < 196) print "What is in " name[a] "?"
        else if (form < 199) print "What is like " misspelt(name[a]) "?"
        else print "What plays " misspelt(part[a]) "\047s part in " name[b] "?"
      }
    }'
}

# Copies the file "asked" twice, naming a dish to start from in each analogy that has none. In
# "named_first" it's the dish that the first release chose, and in "named" the one in NOTES.md.
name_starting_dishes() {
  awk -F ': |[)], | [(]|[)]' '
    function best_role(x, among,  role, best) {
      for (role in roles) {
        if (!((x, role) in count) || among != "" && !index(among, "(" role ")")) continue
        if (best == "" || count[x, role] > count[x, best] ||
            count[x, role] == count[x, best] && first[x, role] < first[x, best]) best = role
      }
      return best
    }
    function is_open_analogy() {
      if (split($0, half, /\047s part in /) != 2) return 0
      x = substr(half[1], length("What plays ") + 1)
      dish = substr(half[2], 1, length(half[2]) - 1)
      return 1
    }
    FNR == 1 { pass++ }
    pass == 1 && is_open_analogy() { recipe[dish] = "" }
    pass == 2 {
      if ($1 in recipe) recipe[$1] = $0
      for (i = 2; i < NF; i += 2) {
        x = $i; role = $(i + 1)
        if (!count[x, role]++) { first[x, role] = FNR; name[FNR] = $1; roles[role] = 1 }
        if (++uses[x] <= 2) user[x, uses[x]] = $1
        if ($1 in recipe) has[$1, x] = 1
      }
    }
    pass == 3 {
      if (!is_open_analogy() || !(x in uses)) { print > "named_first"; print > "named"; next }
      start = user[x, user[x, 1] == dish && uses[x] > 1 ? 2 : 1]
      print x " is to " start " as what is to " dish "?" > "named_first"

      role = best_role(x, recipe[dish])
      if (role == "") role = best_role(x, "")
      start = (dish, x) in has ? dish : name[first[x, role]]
      print x " is to " start " as what is to " dish "?" > "named"
    }' asked recipes asked
}

# Takes the numbers of recipes and questions, and the checksums of the recipes and the answers.
check() {
  "$PROGRAM" invent book --recipes "$1" > /dev/null
  "$PROGRAM" list --book book > recipes
  test "$(cksum < recipes)" = "$3"
  questions "$2" "$1" < recipes > asked
  name_starting_dishes

  code=0
  "$PROGRAM" ask --book book < asked > answers 2>&1 || code=$?
  test "$code" -eq 1
  test "$("$PROGRAM" ask --book book < named_first 2>&1 | cksum)" = "$4"

  # Naming the chosen dishes changes nothing, and nor does a pipe, which delivers the questions in
  # other pieces than a file does.
  cat named | "$PROGRAM" ask --book book 2>&1 | cmp - answers
}

check 50000 6000 '1622366458 6559267' '1055441790 2302963'
check 500000 600 '4197799735 69901885' '3176711447 254137'
