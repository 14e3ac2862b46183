# Notes

## Open questions
None.

## Rules that must always hold
1. The fast distance and the fast vote give just what I'd get by going through the ten thousand bits one at a time, ties included.
2. The ranking never passes over a nearer match, and equally near ones come in the book's order.
3. When both dishes have the role, I'm told the ingredient that really plays it.
4. Every answer says how far it stands above chance, and one that rests on a weak match at any step is called doubtful.
5. "What plays X's part in D?" gets just the answer that I'd get by naming the dish that the steps below choose.
6. Fifty thousand recipes and a few hundred questions take seconds at most.
7. A saved cookbook keeps its meaning and its answers, when it's reloaded and in every later release, and a damaged one is refused. So the way that recipes and vectors follow from a seed never changes.
8. No command changes a file that holds anything but a cookbook that opens.
9. Nothing but `--replace` ever loses a recipe of my own, even in a crash or when several runs meet on one file.
10. `add` saves all of my recipes or none, and every dish that it doesn't replace keeps its name, place, recipe and vector.
11. Every recipe that's accepted is listed as I gave it, once tidied and with any ingredient that I've since renamed under its new name, and every form of question can name it and its ingredients.
12. I'm told of every ingredient that I add which no dish was using, and no unused ingredient is offered as a correction.
13. A rename changes only words, so every distance and ranking is as it was, and one that's refused leaves the file as it was.
14. If `add` accepts all that `list` prints before a rename, it does so afterwards.

## Other rules

### Names
- Questions, recipes and `rename` tidy names alike. Capitals, spacing (no-break spaces too) and one "a", "an" or "the" before a name don't matter, and ’ counts as an apostrophe. Closing punctuation (`? ! . , ; : …`) is ignored only in a question.
- àáâãäåçèéêëìíîïñòóôõöùúûüýÿ and their capitals count as plain letters. So do a letter and the accent just after it, if together they make one of those. Other letters and pairs, any further accent and the opening quote ‘ stay as they are.
- A new name, once tidied, has at most 200 characters, from a–z, digits, spaces and `' - . &`, and begins and ends with a letter or digit. It can't be an article or begin with one, or have the words "what", "is to" or "part in". Words are what spaces separate, so "what's cooking" and "somewhat tart" are allowed.
- A name must otherwise be exact, and a near miss gets a suggestion. That's up to two letters added, dropped or changed, or one if four or fewer were typed, so "dla" gets none. Any one character is one letter.
- An ingredient that no dish uses any more keeps its vector and its place in rankings, and a question or `rename` can still name it.

### Questions
- When an analogy names no dish to start from, the written recipes choose one. The role and the answer still come from the vectors.
  1. If the dish that's asked about uses the ingredient, start from that dish.
  2. Otherwise count the dishes that use the ingredient in each role. Of the roles that it plays, consider those that the dish asked about has. If it has none of them, consider them all, and the answer is a doubtful guess.
  3. Take the role with the highest count. Of equal ones, take the one whose first dish with the ingredient in that role comes earliest.
  4. Start from the first dish that uses the ingredient in that role.
- Naming a dish that doesn't use the ingredient, or asking about one that lacks the role, gets a doubtful guess. That counts as an answer, so the exit code is 0.
- An analogy is rated by the weaker of its two steps, and similar dishes by the nearest. A margin is rounded down to a tenth of a sigma, so a doubtful match never shows as 6.0σ.
- A question that can't be answered is reported on standard error, and later ones are still answered. Blank lines are skipped.
- Questions that arrive together are answered together, in order. No answer depends on what else is asked, and none waits more than a moment for further questions.

### Inventing
- Every invented cookbook opens with the 18 dishes in src/classics.txt, or as many as fit. The rest are invented, each with its own name, a base, a star and two to five other roles.
- No dish uses an ingredient twice. Two dishes may have the same recipe, and are then 0 bits apart.
- A `--recipes` over 10,000,000 is refused at once with 2, by a message that names the option and the limit, and no file is touched. A larger cookbook that's already saved still opens.

### Adding
- A recipe's parts may come in any order, and spaces around the colon, commas and brackets don't matter. Blank lines are skipped, and so are those that begin with `#`, even after spaces. Input with no recipes is refused.
- Every bad line is reported, with one reason. A second line for a dish is bad even if the first was bad too, so long as the dish's name could be read.
- An ingredient is new if no dish used it before that run. Each is reported once, in the order of the lines and then of the roles. "Close to" offers only those that a dish did use then, even if the run replaces that dish.
- The counts that `add` and `rename` print have commas, as in "Added 50,000".
- `out/oracle list | out/oracle add house.book` makes a copy of the house cookbook that gives the same answers.

### Renaming
- Invented dishes that are named after the ingredient follow it, even one that `add` has counted as unchanged. The classics keep their names, as do dishes that `add` copied, added or replaced, and those from a file in the format of this program's first release.
- No other ingredient changes, so renaming tomato leaves tomato sauce alone, except that an unused one called NEW trades names with OLD. Each keeps its vector. The count is of the dishes that use the ingredient, which may be none.
- A rename is refused with 1, for the first of these reasons that applies: OLD isn't known, `add` wouldn't accept NEW, some dish uses NEW or it's OLD, two dishes would come to have the same name, or a dish's name would be lengthened to more than 200 characters. A name that's already longer still opens, and may shrink or keep its length.
- A name such as `-x` is taken for an unknown option, and gets 2, unless it comes after `--`.

### Files
- `invent`, `add` and `rename` treat a file as this table says. A refusal gets 2, whatever the recipes or names, and leaves nothing beside the file. A symbolic link is judged by the file that it leads to, and is followed by a save.

  | The file | `invent` | `add` | `rename` |
  |-|-|-|-|
  | Missing or empty | Saves its cookbook | Starts a cookbook, with seed 1 | Refuses, as `--book` does |
  | A cookbook of just invented dishes | Replaces it | Changes it | Changes it |
  | Any other cookbook that opens | Refuses, for "your own recipes" | Changes it | Changes it |
  | One that doesn't open, or can't be read even if it's empty | Refuses, as `--book` does | The same | The same |
  | A folder, a pipe or a device | Refuses without waiting, but /dev/null takes the cookbook and drops it | Refuses without waiting | The same |

- A cookbook has just invented dishes if their names, order and recipes are what `invent` makes for that book's seed and size. Unused ingredients don't count, and nor does how the dishes got there, so a copy that `add` made is replaced, and so is a book whose renames were undone.
- Runs on one file take turns. Each checks the file before it starts, and again near the end of the save. `add` checks it before it reads any recipes, and takes its turn only once the input has ended.
- A crash leaves the old cookbook or the new one. `add` doesn't write the file if nothing changes.
- The first release of this program had a format of its own. Such a file still opens, and is saved in today's format once `add` or `rename` changes it. That release can't read today's files.
- Writing to a standard output whose reader has gone ends the program quietly, with 141. If `invent`, `add` or `rename` can't print what it did, the cookbook has still been saved.

### Known limits
- Dishes are alike mainly by having the same ingredient in the same role, but the vote also gives some credit for ingredients that trade roles. The same five, all in each other's roles, stand about 14σ above chance, and the same three about 25σ.
- New spellings in one `add` aren't compared with each other.
- What another program writes to a file between the last check and the end of the save can be lost, and so can a change to its permissions during the save.
- A save parts a cookbook from its hard links, with no warning. They keep the old contents.
- A disk that fails at the very end of a save can give 2, though the save took effect.
- A closed standard error doesn't end the program. It carries on so that no answer is lost, and so `yes x | oracle ask 2>&1 | head` never ends.
- A file from the first release opens more slowly and takes more memory, since its names are written out.
