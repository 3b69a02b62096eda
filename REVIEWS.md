# Reviews

The owner has answered the four questions below. README.md and NOTES.md say what holds now.

## 2027-01-08, after `--as-of`

**No bug was found.** Everything below was run on the built program.

- 3,000 random families of up to 6 spellings, with evidence, and most with `--as-of`, against a
  separate model that tries every tree. The trees, prices, ties, marks, cautions, changes and
  refusals all agreed. The dates were years, months and days that meet at their edges.
- Odd text: emoji, accents, wide and invisible characters, and spellings that look like the report.
  Odd files: byte-order marks, each line ending, blank rows, a repeated header, Latin-1, a file cut
  short, and the program's own output. Bad and repeated options, and closed input and output.
- Old modules that print, read input, recurse, exit, or give bad prices or trees. Each ended as
  README.md says.
- 1,500 ordinary spellings took 140 s. With every link tied, and evidence, they took up to 67 s. A
  refusal that names 8,000 spellings is printed whole.

### For the owner to decide
1. **Evidence that suits the whole list can give no trees at an earlier date.** NOTES.md already asks
   about this. With examples/please.csv and the one row `plzzz,from,plzz`, the command works as of
   1999 and 2002-06. As of 2000 or 2002-05 it exits with 1, prints no tree, and says that "plzzz"
   can't be traced back to a fresh coinage. That keeps the evidence, but the ticket says that the
   same two files serve for every date, and a copy with that row deleted does give trees. The message
   names neither the date nor the parent that's left out, so it reads as if the evidence contradicted
   itself. If the refusal stays, should it name them?
2. **Two ditto marks in an ignored column lose a row, without a word.** In a file that's typed by
   hand, the first `"` opens a quoted cell, even after a space, and the second closes it. That's how
   CSV writes a note of two lines, so it isn't counted as a bug. With examples/please.csv, this
   evidence exits with 0 and draws "plzzz" from "plzz", which its last line rules out:

       spelling,finding,parent,source
       plx,from,plz,forum
       plox,from,plz, "
       plzzz,not from,plzz, "

   The list loses a spelling in the same way. Should a cell that holds what looks like a whole row
   get a warning?
3. **A spelling with a right-to-left mark (U+200F) is refused** as having "a control character",
   though NOTES.md says that an invisible character makes a different spelling. Pasted Hebrew or
   Arabic often has one. The line is named, but the researcher can't see what to delete.

## 2027-01-08, a second review, where the first didn't look

**No bug was found.** Everything below was run on the built program. Where it needed other prices,
a copy was run with another old module.

- 600 random families of 10 to 26 spellings, with evidence and `--as-of`, against a separate
  Chu-Liu/Edmonds. The prices had many ties and nested cycles, and some were near 2^32. The costs of
  the new tree and the evidence tree, each link's alternatives and their order, and which evidence
  was refused all agreed.
- 3,000 random pairs of files, with quotes, commas and spaces in the spellings, notes of several
  lines that look like rows, and a byte-order mark before a quoted header. Each gave the same report
  as its plain copy, or named the right line for a bad row that was planted in it.
- Input through a link, a named pipe, `<(…)`, a terminal and a slow nonblocking pipe, and output to
  such a pipe. The program run through a link, with an empty environment, and eight times at once.
- During pricing: Ctrl-C, a kill of either process, a pause of 15 s, and the list being overwritten.
  Each run printed the whole report or none of it, and left no process behind.
- 1,500 spellings with evidence, at six kinds of price that were meant to slow the search, took up to
  42 s and about 300 MB. A list of 500,000 with a million rows of evidence took 1 s, at a date that
  keeps ten. Cells of several megabytes, and 200,000 columns, took less.
- Long spellings are slower than README.md's figures suggest. The 140 from "no" to "n" with 140 o's
  took 63 to 73 s, but the stand-in takes 57 s to give the same answers by itself.
- Replacing the old module and building again. Modules that take 70 s to import, leave a thread
  running or set a decimal rounding mode all work. One that opens SQLite on import, or starts
  processes, is refused with exit code 4.

### For the owner to decide
The first review's three questions are still open, and there's one more.

4. **An old module that has optional settings gets its default prices, without a word.** The
   stand-in has none, so this matters only once the real module is put in. In a copy, I wrote
   legacy/prices.ini with `coinage = 20` under `[prices]`, and had the module read it:

       import configparser
       settings = configparser.ConfigParser()
       settings.read("prices.ini")
       COINAGE = settings.getint("prices", "coinage", fallback=4)

   Run in legacy/, the module by itself prices coining "please" at 26. From the same folder, the
   command prices it at 10, prints both trees and exits with 0. NOTES.md does say that the sandbox
   has only the files in requirements.txt, but naming the file there isn't enough. The price was 26
   only when the module also found the file by way of `__file__`. A price that's set in an environment
   variable is lost in the same way, which NOTES.md doesn't mention. Does the real module have such
   settings? If so, should README.md's steps for putting it in say how to keep them?
