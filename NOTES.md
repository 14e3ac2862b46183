# Notes

## Open questions
- SPEC.md says that the oracle unbinds basil from "a dish that uses it", but basil is the garnish of one dish and the base of another. The oracle takes the first dish in the book that uses it, and says which. It takes the dish that was asked about only if no other will do. A cook who means another dish can name it.

## Rules that must always hold
1. The fast distance between two vectors is the one I'd get by comparing their ten thousand bits one at a time.
2. The fast vote gives every bit that a plain count of the votes would give, ties included.
3. The ranking never passes over a nearer match, and equally near ones come in the book's order.
4. When both dishes have the role, I'm told the ingredient that really plays it.
5. Every answer says how far it stands above chance, and one that rests on a weak match at any step is called doubtful.
6. A saved cookbook gives me the same answers when it's reloaded, and a damaged one is refused.
7. Fifty thousand recipes and a few hundred questions take seconds at most.
