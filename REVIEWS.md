# Reviews

## 2027-01-07, at ccf4cfb

One small bug. I saw no wrong answer, lost recipe or panic.

### Bug: a near miss gets no suggestion when its letters aren't plain ones

    $ oracle add s.book <<END
    smorrebrod: rye bread (base), herring (star)
    pho: noodles (base), beef (star)
    nan's trifle: sponge (base), peach (star)
    creme brulee: cream (base), kaymak (star), kisir (tang)
    END
    $ oracle ask --book s.book "What is in smørrebrød?"
    oracle: The cookbook has no dish called "smørrebrød".

It should go on "Did you mean smorrebrod?", as it does for "smxrrebrxd". NOTES.md says that a near miss gets a suggestion, and that it's up to two letters added, dropped or changed, or one if four or fewer were typed. `add` refuses ø, so the cook has to store the plain spelling, and then gets no hint on typing the real one. These get none either:

| Input | Slips | Should suggest |
|-|-|-|
| What is in phở? | 1 ("phx" gets the hint) | pho |
| What is in nan‘s trifle? | 1, the opening quote | nan's trifle |
| `oracle rename s.book kısır bulgur` | 2 ("kxsxr" gets the hint) | kisir |

### For the owner to decide

NOTES.md or README.md names each of these, and the program does as they say.

- **The same ingredients in other roles make a sure match.** "egg (base), ham (star), pea (sauce)" and "ham (base), pea (star), egg (sauce)" share no pair, but are 24.7σ alike. A dish that shares the egg base is 25.5σ. NOTES.md gives only the milder figure for five parts, 14σ.
- **A slip that was mended can block a rename.** Add a dish with shrimp, then replace it with one that has prawn. `rename FILE prawn shrimp` is now refused, though `list` shows no shrimp. Renaming shrimp to something else first gets round it, but the message doesn't say so.
- **A very long new name stops a cookbook from being copied.** Run `invent h.book --recipes 60 --seed 7`, and rename prawn to 195 letters. `list --book h.book | add h2.book` then saves nothing, since the omelette's name is too long.
- **Accents that are characters of their own**, as in some pasted text, make "crème brûlée" miss, with no suggestion. It looks just like the spelling that works.
- **`yes x | oracle ask 2>&1 | head` doesn't end.** I stopped it after three seconds.

### What I tried

- A separate model of the vectors, the starting dish and the wording, on 600 random cookbooks built by `invent`, `add --replace` and `rename`. They had extreme seeds, many equal recipes and two to seven parts. All 35,143 answers matched to the byte, and every sure analogy gave the written ingredient.
- Size: 400 questions of each kind on 50,000 recipes of my own took under a second with up to 4,000 ingredients, and at most 3.5 s with about 200,000. The slowest run was adding 10,000 look-alike ingredient names to that last book, at 13 s. Ten million invented recipes took a rename, an add and questions in seconds, and had no name twice.
- Files: every cut of a small book, a doubled one, 1,500 with a changed byte and a right checksum, the first release's, links, and a book replaced by text during `add` and `rename`. I piped `list` into `add` on one file, started 40 runs at once, and killed 80 renames.
- Text: CRLF, a byte-order mark, bad UTF-8, control characters, empty names, a 50 MB line, questions that arrive in pieces, and a terminal.
- Not tried: file permissions, since I ran as root, or another program's write in the instant before a save ends.
