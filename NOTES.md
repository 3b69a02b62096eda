# Notes

## Open questions
None.

## Rules that must always hold
1. Each spelling has exactly one parent, or is marked as a fresh coinage.
2. No spelling is its own ancestor.
3. A parent is never definitely later than its child.
4. The new tree never costs more than the old one, or than any other tree that keeps rules 1 to 3.
5. Every tree is priced by the old module.
6. A link of the new tree, or of the evidence tree, is marked if, and only if, it has an equally cheap
   alternative.
7. The evidence tree keeps rules 1 to 3 and all of the evidence, and no tree that does is cheaper. So
   a spelling never gets an origin that the evidence denies, even when `--as-of` leaves out all of
   its attested parents.
8. Good rows of evidence are refused only when no such tree exists.
9. Evidence never changes the old tree or the new one, and asks nothing more of the old module.
10. With `--as-of`, the trees show exactly the spellings whose ranges begin by the end of that date.
    The rules above are about trees of those spellings.
11. The old tree and the new one are then just what the list would give with the other rows deleted,
    and the old module is asked nothing about a spelling that's left out.
12. Whatever the date, every row of both files is checked against the whole list.
13. A line that looks like a row is never silently joined to another that does.
14. Adding empty rows between rows, or direction marks anywhere, changes nothing but line numbers.

## Other rules
- The old module is the stand-in, legacy/slang_tree.py. It prices a fresh coinage too, and every tree
  pays that price. It runs in a sandbox, with no network, none of the user's own environment
  variables and only the files in requirements.txt, and isn't called on the thread that imported it.
- A grandparent may be definitely later than its grandchild. That gets only a caution, and ties
  aren't broken to avoid it.
- An equally cheap alternative is another parent, or a fresh coinage, that the spelling has in some
  whole tree of the same total cost. For the evidence tree, that tree has to keep the evidence too.
- Capitals make a different spelling, and so does an invisible character. Direction marks, spaces
  around a cell, and how an accent is encoded, don't.
- A spelling that's blank, is listed twice or has a control character other than a direction mark is
  refused. One that has nothing but invisible characters, such as a zero-width space, is blank.
- Columns are found by name, in any order and any case, and other columns are ignored. Only the
  three that are needed have to have unique names. Every row has as many cells as the header,
  unless it's empty.
- A row is empty if all of its cells are blank, as a spelling can be, even those in ignored columns.
- The rule about ditto marks covers the header's row too. It comes before any other mistake in a row.
  Where a misplaced quote keeps a row from being read, it judges the row's lines up to that quote's.
- A year has four digits, from 0001 to 9999.
- Of several cheapest trees, the new tree keeps as many of the old tree's links as any, and the
  evidence tree as many of the new tree's.
- The old tree's links aren't marked. A fresh coinage counts as a link, so it can be marked too.
- Siblings, and separate families, are drawn in order of their earliest dates, and then their latest.
- If the old module's tree breaks rule 1, 2 or 3, the command says so and prints no tree.
- A price is judged by its value, so 2.0 counts as 2. Any other, such as 2.5, is never rounded: the
  command names the link and prints no tree.
- The evidence is read by the list's rules for columns, cells and spellings. So a parent that has
  nothing but invisible characters is blank, and a file with no rows still needs its header.
- The evidence is always a named file. Only the list can be `-`, for standard input.
- `--evidence` or `--as-of` given twice is a wrong option, even with the same value both times.
- The date of `--as-of` isn't a cell, so spaces around it make it a wrong option.
- A mistake in the list is reported before one in the evidence. Both are reported before the old
  module is asked anything, and so is evidence that no tree keeps.
