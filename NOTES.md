# Notes

## Open questions
None.

## Rules that must always hold
1. The fast distance between two vectors is the one I'd get by comparing their ten thousand bits one at a time.
2. The fast vote gives every bit that a plain count of the votes would give, ties included.
3. The ranking never passes over a nearer match, and equally near ones come in the book's order.
4. When both dishes have the role, I'm told the ingredient that really plays it.
5. Every answer says how far it stands above chance, and one that rests on a weak match at any step is called doubtful.
6. A saved cookbook gives me the same answers when it's reloaded, and a damaged one is refused.
7. Fifty thousand recipes and a few hundred questions take seconds at most.
8. `invent` never changes a file that holds anything but a cookbook that opens, and nor do `add` and `rename`.
9. "What plays X's part in D?" gets just the answer that I'd get by naming the dish that the steps below choose.
10. Recipes, vectors and the bytes of a saved cookbook stay as they are.
11. `add` saves all of my recipes or none, and every dish that it doesn't replace keeps its name, place, recipe and vector.
12. Every recipe that's accepted is listed as I gave it, once tidied and with any ingredient that I've since renamed under its new name, and every form of question can name it and its ingredients.
13. Nothing but `--replace` ever loses a recipe of my own, even in a crash or when several runs meet on one file.
14. A rename changes only words: every distance and ranking is as it was.
15. A rename that's refused leaves the file as it was.
16. I'm told of every ingredient that I add which no dish was using, and no unused ingredient is offered as a correction.
17. If `add` accepts all that `list` prints before a rename, it does so afterwards.

## Other rules
- Every invented cookbook opens with the 18 dishes in src/classics.txt, or as many as fit. The rest are invented, each with its own name, a base, a star and two to five other roles.
- No dish uses an ingredient twice. Two dishes may have the same recipe, and are then 0 bits apart.
- Dishes are alike mainly by having the same ingredient in the same role. The vote also gives some credit for ingredients that trade roles: the same five, all in each other's roles, stand about 14σ above chance, and the same three about 25σ.
- Capitals, spacing (no-break spaces too), "a", "an" or "the" before a name, and closing punctuation (`? ! . , ; : …`) don't matter in a question. Names must otherwise be exact, and a near miss gets a suggestion. That's up to two letters added, dropped or changed, or one if four or fewer were typed, so "dla" gets none. Any one character is one letter.
- In recipes, questions and `rename`, àáâãäåçèéêëìíîïñòóôõöùúûüýÿ and their capitals count as plain letters, and ’ as an apostrophe. So do a letter and the accent just after it, if together they make one of those. Other letters and pairs, any further accent and the opening quote ‘ stay as they are.
- When an analogy names no dish to start from, the written recipes choose one. The role and the answer still come from the vectors.
  1. If the dish that's asked about uses the ingredient, start from that dish.
  2. Otherwise count the dishes that use the ingredient in each role. Of the roles that it plays, consider those that the dish asked about has. If it has none of them, consider them all, and the answer is a doubtful guess.
  3. Take the role with the highest count. Of equal ones, take the one whose first dish with the ingredient in that role comes earliest.
  4. Start from the first dish that uses the ingredient in that role.
- Naming a dish that doesn't use the ingredient, or asking about one that lacks the role, gets a doubtful guess. That counts as an answer, so the exit code is 0.
- A question that can't be answered is reported on standard error, and later ones are still answered. Blank lines are skipped.
- A margin is rounded down to a tenth of a sigma, so a doubtful match never shows as 6.0σ.
- A saved cookbook holds the seed and the recipes, and its vectors are worked out again on loading. So the way that vectors follow from a seed must never change.
- A file from the first release still opens, but that release can't read the files that are saved now.
- Questions that arrive together are answered together, in order. No answer depends on what else is asked, and none waits more than a moment for further questions.
- `invent` makes a new file, or replaces an empty one or a cookbook, in either format, whose dishes have just the names, order and recipes that it makes for that book's seed and size. It goes by the dishes alone, so unused ingredients don't count, and nor does how the dishes got there: a copy that `add` made is replaced, and so is a book whose renames were undone. It refuses any other cookbook with 2, saying that it has "your own recipes".
- `invent`, `add` and `rename` refuse a file that isn't empty and doesn't open with 2, in the words that `--book` would use, and leave nothing beside it. That includes a file that they can't read, even an empty one. A link is judged by the file that it leads to.
- All three refuse a folder, a pipe or a device without waiting, except that /dev/null takes `invent`'s cookbook and drops it.
- Runs of `invent`, `add` and `rename` on one file take turns. Each checks the file before it starts, and again near the end of the save. What another program writes there between that last check and the end of the save can still be lost.
- A save parts a cookbook from its hard links, with no warning. They keep the old contents. Symbolic links are followed.
- A disk that fails at the very end of a save can give 2, though the save took effect.
- A `--recipes` over 10,000,000 is refused at once with 2, by a message that names the option and the limit, and no file is touched.
- Writing to a standard output whose reader has gone ends the program quietly, with 141. If `invent`, `add` or `rename` can't print what it did, the cookbook has still been saved.
- A closed standard error doesn't end the program. It carries on so that no answer is lost, and so `yes x | oracle ask 2>&1 | head` never ends.
- `add` checks its file before it reads any recipes, so a bad file gets 2 whatever the input. It takes its turn only once the input has ended.
- In a recipe, spaces around the colon, commas and brackets don't matter, nor do those before a `#`. Closing punctuation does, so a full stop or a comma after the last part makes the line bad.
- The words of a name are what its spaces separate, so "what's cooking" and "somewhat tart" are allowed. An article alone isn't a name.
- `add` reports each ingredient that no dish used before that run as new, once, in the order of the lines and then of the roles. "Close to" offers only those that a dish did use then, even if the run replaces that dish. So new spellings in one `add` aren't compared with each other.
- An ingredient that no dish uses keeps its vector and its place in rankings. A question or `rename` can still name it, but "Did you mean" never offers it.
- A bad line gets one reason. A second line for a dish is bad even if the first was bad too, so long as the dish's name could be read.
- A file from the first release is saved in today's format once `add` or `rename` changes it.
- `add`'s three counts have commas, as in "Added 50,000", and so does `rename`'s.
- `rename` tidies OLD and NEW as names in a recipe, so closing punctuation counts. It counts the dishes that use the ingredient, which may be none. A name such as `-x` is taken for an unknown option, and gets 2, unless it comes after `--`.
- Invented dishes that are named after a renamed ingredient follow it, even one that `add` has counted as unchanged. The classics, dishes that were added or replaced, and those from a file of the first release keep their names. No other ingredient changes, except that an unused one called NEW trades names with OLD. Each keeps its vector.
- `rename` refuses a file that's missing or empty with 2, and a bad file gets 2 whatever the names. Otherwise it gives the first of these reasons that applies, with 1: OLD isn't known, `add` wouldn't accept NEW, some dish uses NEW or it's OLD, two dishes would come to have the same name, or a dish's name would be lengthened to more than 200 characters.
- A cookbook that already has a dish's name of more than 200 characters still opens. A rename may shorten that name, even if it stays over 200, or leave it as long as it was.
