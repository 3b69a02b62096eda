# Reviews

## 2027-01-08, after `--as-of`

**No bug was found.** Everything below was run on the built program.

- 3,000 random families of up to 6 spellings, with evidence, and most with `--as-of`, against a
  separate model that tries every tree. The trees, prices, ties, marks, cautions, changes and
  refusals all agreed. The dates were years, months and days that meet at their edges.
- Odd text: emoji, accents, wide and invisible characters, and spellings that look like the report.
  Odd files: byte-order marks, each line ending, blank rows, a repeated header, Latin-1, a file cut
  short, and the program's own output. Bad and repeated options, and closed input and output.
- Old modules that print, read input, recurse, exit, or give bad prices or trees. Each ended as
  README.md says.
- 1,500 ordinary spellings took 140 s. With every link tied, and evidence, they took up to 67 s. A
  refusal that names 8,000 spellings is printed whole.

### For the owner to decide
1. **Evidence that suits the whole list can give no trees at an earlier date.** NOTES.md already asks
   about this. With examples/please.csv and the one row `plzzz,from,plzz`, the command works as of
   1999 and 2002-06. As of 2000 or 2002-05 it exits with 1, prints no tree, and says that "plzzz"
   can't be traced back to a fresh coinage. That keeps the evidence, but the ticket says that the
   same two files serve for every date, and a copy with that row deleted does give trees. The message
   names neither the date nor the parent that's left out, so it reads as if the evidence contradicted
   itself. If the refusal stays, should it name them?
2. **Two ditto marks in an ignored column lose a row, without a word.** In a file that's typed by
   hand, the first `"` opens a quoted cell, even after a space, and the second closes it. That's how
   CSV writes a note of two lines, so it isn't counted as a bug. With examples/please.csv, this
   evidence exits with 0 and draws "plzzz" from "plzz", which its last line rules out:

       spelling,finding,parent,source
       plx,from,plz,forum
       plox,from,plz, "
       plzzz,not from,plzz, "

   The list loses a spelling in the same way. Should a cell that holds what looks like a whole row
   get a warning?
3. **A spelling with a right-to-left mark (U+200F) is refused** as having "a control character",
   though NOTES.md says that an invisible character makes a different spelling. Pasted Hebrew or
   Arabic often has one. The line is named, but the researcher can't see what to delete.
