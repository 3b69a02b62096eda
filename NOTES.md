# Notes

## Rules that must always hold
1. Each spelling has exactly one parent, or is marked as a fresh coinage.
2. No spelling is its own ancestor.
3. A parent is never definitely later than its child.
4. Every tree is priced by the old module.
5. The new tree is a cheapest tree that keeps rules 1 to 3, so it never costs more than the old one.
   The evidence tree is a cheapest of those that also keep all of the evidence, and good rows are
   refused only when there's none. So a spelling never gets an origin that the evidence denies, even
   when `--as-of` leaves out all of its attested parents.
6. A link of the new tree, or of the evidence tree, is marked if, and only if, it has an equally cheap
   alternative.
7. With `--as-of`, the trees show exactly the spellings whose ranges begin by the end of that date,
   though every row of both files is checked against the whole list.
8. The old tree, the new tree and what the old module is asked depend only on the spellings that are
   shown. Neither the evidence nor a spelling that's left out changes them.
9. A line that looks like a row is never silently joined to another that does.
10. Adding empty rows between rows, or direction marks anywhere, changes nothing but line numbers.

## Other rules

### Reading both files
- Columns are found by name, in any order and any case, and other columns are ignored. Only the
  three that are needed have to have unique names. Every row has as many cells as the header,
  unless it's empty. A file with no rows still needs its header.
- A cell is blank if it has nothing but spaces and invisible characters, such as a zero-width space.
  A row is empty only if the cells in its ignored columns are blank too.
- Capitals make a different spelling, and so does an invisible character. Spaces around a cell, and
  how an accent is encoded, don't.
- A spelling that's blank, is listed twice or has a control character other than a direction mark is
  refused.
- A year has four digits, from 0001 to 9999. The date of `--as-of` isn't a cell, so spaces around it
  make it a wrong option.
- The rule about ditto marks covers the header's row too. It comes before any other mistake in a row.
  Where a misplaced quote keeps a row from being read, it judges the row's lines up to that quote's.
- A mistake in the list is reported before one in the evidence. Both are reported before the old
  module is asked anything, and so is evidence that no tree keeps.

### The old module
- It has no network, and isn't called on the thread that imported it.
- A price is judged by its value, so 2.0 counts as 2. One such as 2.5 is never rounded: the command
  names the link and prints no tree.

### The trees
- Ties aren't broken to avoid an ancestor that's definitely later.
- A fresh coinage counts as a link, so it can be marked too. The old tree's links aren't marked.
- Siblings, and separate families, are drawn in order of their earliest dates, and then their latest.
