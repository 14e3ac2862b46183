# Reviews

## 2027-01-07, at ccf4cfb

One small bug. I saw no wrong answer, lost recipe or panic.

### Bug: a near miss gets no suggestion when its letters aren't plain ones

    $ oracle add s.book <<END
    smorrebrod: rye bread (base), herring (star)
    pho: noodles (base), beef (star)
    nan's trifle: sponge (base), peach (star)
    creme brulee: cream (base), kaymak (star), kisir (tang)
    END
    $ oracle ask --book s.book "What is in smørrebrød?"
    oracle: The cookbook has no dish called "smørrebrød".

It should go on "Did you mean smorrebrod?", as it does for "smxrrebrxd". NOTES.md says that a near miss gets a suggestion, and that it's up to two letters added, dropped or changed, or one if four or fewer were typed. `add` refuses ø, so the cook has to store the plain spelling, and then gets no hint on typing the real one. These get none either:

| Input | Slips | Should suggest |
|-|-|-|
| What is in phở? | 1 ("phx" gets the hint) | pho |
| What is in nan‘s trifle? | 1, the opening quote | nan's trifle |
| `oracle rename s.book kısır bulgur` | 2 ("kxsxr" gets the hint) | kisir |

### For the owner to decide

NOTES.md or README.md names each of these, and the program does as they say.

- **The same ingredients in other roles make a sure match.** "egg (base), ham (star), pea (sauce)" and "ham (base), pea (star), egg (sauce)" share no pair, but are 24.7σ alike. A dish that shares the egg base is 25.5σ. NOTES.md gives only the milder figure for five parts, 14σ.
- **A slip that was mended can block a rename.** Add a dish with shrimp, then replace it with one that has prawn. `rename FILE prawn shrimp` is now refused, though `list` shows no shrimp. Renaming shrimp to something else first gets round it, but the message doesn't say so.
- **A very long new name stops a cookbook from being copied.** Run `invent h.book --recipes 60 --seed 7`, and rename prawn to 195 letters. `list --book h.book | add h2.book` then saves nothing, since the omelette's name is too long.
- **Accents that are characters of their own**, as in some pasted text, make "crème brûlée" miss, with no suggestion. It looks just like the spelling that works.
- **`yes x | oracle ask 2>&1 | head` doesn't end.** I stopped it after three seconds.

### What I tried

- A separate model of the vectors, the starting dish and the wording, on 600 random cookbooks built by `invent`, `add --replace` and `rename`. They had extreme seeds, many equal recipes and two to seven parts. All 35,143 answers matched to the byte, and every sure analogy gave the written ingredient.
- Size: 400 questions of each kind on 50,000 recipes of my own took under a second with up to 4,000 ingredients, and at most 3.5 s with about 200,000. The slowest run was adding 10,000 look-alike ingredient names to that last book, at 13 s. Ten million invented recipes took a rename, an add and questions in seconds, and had no name twice.
- Files: every cut of a small book, a doubled one, 1,500 with a changed byte and a right checksum, the first release's, links, and a book replaced by text during `add` and `rename`. I piped `list` into `add` on one file, started 40 runs at once, and killed 80 renames.
- Text: CRLF, a byte-order mark, bad UTF-8, control characters, empty names, a 50 MB line, questions that arrive in pieces, and a terminal.
- Not tried: file permissions, since I ran as root, or another program's write in the instant before a save ends.

## 2027-01-07, at 3b833c3

No new bug. The code hasn't changed since the review above, so its bug still stands. I looked where that one didn't.

### For the owner to decide

- **A slip that was mended gets no warning the second time.** An unused ingredient stays known, as README.md says, so the last `add` here doesn't mention "raspbery". A question about "rasbery" also gets "Did you mean raspbery?" when no dish uses it.

      $ oracle invent my.book --recipes 20 --seed 7
      $ echo "fool: cream (base), raspbery (star)" | oracle add my.book
      $ echo "fool: cream (base), raspberry (star)" | oracle add my.book --replace
      $ echo "tart: shortcrust (base), raspbery (star)" | oracle add my.book
      Added 1, replaced 0, unchanged 0. The cookbook has 22 recipes.

- **Two new spellings in one `add` aren't compared.** Give a new book "raspberry" on one line and "raspbery" on the next, and both are listed as new, with no "close to". The ticket for `add` asked for that, but it means that a first import gets no hints, and neither README.md nor NOTES.md says so.
- **A save parts a cookbook from its hard links.** After `ln a.book b.book`, a recipe that's added to one is missing from the other, with no warning. Symbolic links work. NOTES.md says just "a link".
- **Exit code 2 can follow a save that took effect.** If the disk fails to sync the folder, `rename FILE prawn shrimp` says only "the system reported an error", but the rename has been made, and a second try is told that the book has no prawn. `add` and `invent` have saved by then too. NOTES.md gives this only for output that can't be printed.
- **Another program's last-instant write is lost,** as NOTES.md says. I held `add` just before its file took the old one's place, and copied another cookbook over it, whose extra recipe was then gone. A copy made a little earlier, during the sync, was noticed and kept. A `chmod 600` made then was undone.

### What I tried

- Earlier releases: I built four from the history, back to the first, and had each save 15 books of 1 to 300,000 recipes. Today's program listed them alike, and matched 9,600 replies to the byte, suggestions included. It did so again after a rename and its undoing.
- Failing saves: 1,662 runs of `add`, `rename` and `invent`, with an error, a kill or an interrupt forced at one file operation after another. The file was always the old book or the new one, and the next run cleared any leftover. I also tried limits on file size and open files, and a run that stalled during its turn.
- Files: a save keeps the mode, owner and attributes. Names of 255 bytes or bad UTF-8 work, and a link loop, /dev/stdin and /dev/stdout aren't saved to.
- Streams: closed ones, sockets and non-blocking pipes with 4,000 questions in timed scraps, and Ctrl-C, Ctrl-D and pasting at a terminal. One core gave the same answers as four, and so did valgrind's simulated processor.
- Size: 500 questions of a kind on 50,000 recipes that were all the same, or had long or shuffled names, took 4.1 s at most. Copying three million recipes by `list` and `add` took 13 s and 2.6 GB, and the copy gave the same answers.
- Not tried: a user who isn't root, so "access is denied" was only forced, or a network disk.
