# Notes

## Open questions
- **Where is the old Python module?** It didn't come with the spec, so legacy/slang_tree.py is a
  stand-in, written from the spec's description, and its prices are invented. The real one can take
  its place behind src/old_module.py. Prices have to be whole numbers from 0 to 2^32 - 1, so that
  ties are exact. If the real ones are fractions, scale them there. It runs in a sandbox, with no
  network and only the files in requirements.txt, and isn't called on the thread that imported it.
- **What does a fresh coinage cost?** The spec doesn't say, and if it were free, the cheapest tree
  would have no links at all. The old module prices it too, and both trees pay that price.
- **May a grandparent be definitely later than its grandchild?** The spec's rule is about parents,
  and a spelling with a wide range can link a late one to an early one. Forbidding that would no
  longer be a minimum spanning arborescence, so it's allowed, with a caution below the new tree.
  Ties aren't broken to avoid it, so an equally cheap tree may need no caution.
- **What is an equally cheap alternative?** Here it's another parent, or a fresh coinage, that the
  spelling has in some whole tree of the same total cost. Other links may have to change with it, as
  when two spellings could each be the other's parent.
- **Does an invisible character make a different spelling?** Here it does, since Persian and emoji
  need their joiners. So a pasted "so" with a zero-width space gets a line of its own, which looks
  just like that of "so". Such a pair could be refused as a repeat instead.

## Rules that must always hold
1. Each spelling has exactly one parent, or is marked as a fresh coinage.
2. No spelling is its own ancestor.
3. A parent is never definitely later than its child.
4. The new tree never costs more than the old one, or than any other tree that keeps rules 1 to 3.
5. Both trees are priced by the old module.
6. A link of the new tree is marked if, and only if, it has an equally cheap alternative.

## Other rules
- Capitals make a different spelling. Spaces around a cell, and how an accent is encoded, don't.
- A spelling that's blank, is listed twice or has a control character is refused. One that has
  nothing but invisible characters, such as a zero-width space, is blank.
- Columns are found by name, in any order and any case, and other columns are ignored. Only the
  three that are needed have to have unique names. Every row has as many cells as the header.
- A year has four digits, from 0001 to 9999.
- Of several cheapest trees, the one that's printed keeps as many of the old tree's links as any.
- Only the new tree's links are marked. A fresh coinage counts as a link, so it can be marked too.
- Siblings, and separate families, are drawn in order of their earliest dates, and then their latest.
- If the old module's tree breaks rule 1, 2 or 3, the command says so and prints neither tree.
- A price is judged by its value, so 2.0 counts as 2. Any other, such as 2.5, is never rounded: the
  command names the link and prints neither tree.
