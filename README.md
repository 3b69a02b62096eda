# Family Trees of Slang

Finds the cheapest tree of descent among a slang word's spellings, whose dates are uncertain. An old
Python module prices each change, and attaches each spelling to its nearest predecessor. This command
keeps those prices, finds a minimum spanning arborescence, and prints both trees. Given the
researcher's evidence, it adds a third: the cheapest tree that keeps it.

The old module wasn't supplied, so **legacy/slang_tree.py is a stand-in with invented prices.** To
use the real one, see [Putting in the real module](#putting-in-the-real-module).

## Running it

Building needs Python 3.11 or later and a C compiler. Keep the folder main.foreign beside the program.

    stet build
    tmp/main examples/please.csv

```text
Old tree, attached in date order: costs 40
please          1985 to 1990     10  fresh coinage
├─ pls          1992 to 1998      6
│  ├─ plz       1994 to 1999      2
│  │  ├─ plzzz  2000 to 2004      4
│  │  ├─ plzz   2002-06 to 2006   2
│  │  └─ PLZ    2003              3
│  └─ plx       2004 to 2005      5
│     └─ plox   2006 to 2009      4
├─ pleeeease    1996 to 2002      3
└─ pleease      1999 to 2005      1

New tree, the cheapest: costs 37, which is 3 less
please             1985 to 1990     10  fresh coinage
├─ pls             1992 to 1998      6
│  ├─ plz          1994 to 1999      2
│  │  ├─ plzz      2002-06 to 2006   2
│  │  │  └─ plzzz  2000 to 2004      2
│  │  └─ PLZ       2003              3
│  └─ plx          2004 to 2005      5  * or from "plz"
│     └─ plox      2006 to 2009      4
└─ pleease         1999 to 2005      1
   └─ pleeeease    1996 to 2002      2

* An equally cheap tree has this link instead. Others may have to change with it.
```

Each line has a spelling, its dates and the price of its link. The old module prices a fresh coinage
too. A parent may not be *definitely later* than its child, which means that its range begins after
the child's has ended. A more distant ancestor can be, and then a caution follows the new tree.

The input is a CSV file with the columns `spelling`, `earliest` and `latest`. With `-` or no file, it's
read from standard input, but the evidence is always a named file. Giving an option twice is wrong,
even with the same value. A date is a year, a month or a day: `2009`, `2009-03` or `2009-03-14`. Python prices every possible
link, so 300 spellings take a few seconds, and 1,500 about two minutes.

In this file and the evidence, a row whose cells are all blank is skipped, even before the header. It
still counts in line numbers. Both files are read as if their direction marks, which often come with
pasted Hebrew or Arabic, had been deleted. Those are U+061C, U+200E, U+200F, U+202A to U+202E, and
U+2066 to U+2069.

The exit code is 1 for a mistake in the list or the evidence, or for evidence that no tree keeps, 2
for a wrong option or a file that can't be read, 3 if output was lost, and 4 if the old module
raised an exception, called `sys.exit`, gave a price that isn't a whole number from 0 to 2^32 - 1,
or gave a tree that breaks a rule. That includes a failure to import it. If it kills Python itself,
as `os._exit` does, the code is 2 during the import and 101 afterward. A closed pipe, as after `|
head`, ends the command quietly with 141.

## Ditto marks

In CSV, a `"` opens a quoted cell, which may run over several lines. So two ditto marks would read as
one long note, and the rows between them would be lost. In both files, a row that runs over several
lines is refused if two or more of them *look like rows*. To tell, a line is split at every comma,
and spaces and quotes are taken off each piece's ends. It looks like a row of the list if the pieces
in the places of `earliest` and `latest` are both dates, and of the evidence if the piece in the
place of `finding` is one of the four findings.

**No rule can always tell ditto marks from a note, and this one can err both ways:**

- A row is still lost without a word if fewer than two of the joined lines look like rows. A line
  doesn't if its date or finding is mistyped, or is shifted by a comma in a quoted cell before it, as
  in `"o, rly",2003,2005,"`. So write out what a ditto mark stands for.
- A real note is refused if it makes two lines look like rows, counting the row's own, as it may if
  it quotes another row. Reword it, or put it on one line.

## Evidence

    tmp/main --evidence examples/please-evidence.csv examples/please.csv

The evidence is a CSV file with the columns `spelling`, `finding` and `parent`. Its rows may repeat,
and come in any order.

| Finding | Parent | Meaning |
|-|-|-|
| `from` | a spelling that isn't definitely later | This link is attested. |
| `coined` | blank | A fresh coinage is attested. |
| `not from` | a spelling | This isn't the direct parent, even if another row says so. |
| `not coined` | blank | It isn't a fresh coinage, even if another row says so. |

A spelling that has attested origins gets one of them. The first two trees are printed as usual, and
then the third, with any marks and cautions of its own, and how it differs from the new tree:

```text
Evidence tree: costs 39, which is 2 more than the new tree
please            1985 to 1990     10  fresh coinage
├─ pls            1992 to 1998      6
│  └─ plz         1994 to 1999      2
│     ├─ plzzz    2000 to 2004      4
│     ├─ plzz     2002-06 to 2006   2
│     ├─ PLZ      2003              3
│     └─ plx      2004 to 2005      5  (attested)
│        └─ plox  2006 to 2009      4
└─ pleease        1999 to 2005      1
   └─ pleeeease   1996 to 2002      2

Changed: "plzzz" is from "plz", not from "plzz".
Changed: "plx" is from "plz", not from "pls".
```

The first bad row is refused with its line. If the rows are good but no tree keeps them all, the
command names the spellings that can't be traced back to a fresh coinage. Evidence needs no more
prices, so it adds little time. Giving `--evidence` twice is a wrong option.

## The family at a date

    tmp/main --as-of 1995 examples/please.csv

```text
Old tree, attached in date order: costs 18
please     1985 to 1990  10  fresh coinage
└─ pls     1992 to 1998   6
   └─ plz  1994 to 1999   2

New tree, the cheapest: costs 18, which is the same
please     1985 to 1990  10  fresh coinage
└─ pls     1992 to 1998   6
   └─ plz  1994 to 1999   2
```

The date is a year, a month or a day, and stands for its last day, so `1995` means 1995-12-31. Any
other date, or a second `--as-of`, is a wrong option. A spelling is left out if its range begins
after that day. Every tree is worked out afresh for those that stay, and only they are priced.

Every row of both files is still checked against the whole list, and evidence may name a spelling
that's left out. A spelling that stays has to get one of its attested origins as usual, and that
can't be a parent that's left out. **If it has no other, no tree keeps the evidence at that date,**
and the command names the spelling. The other two trees can still be had without `--evidence`.

With `--as-of`, that refusal always begins with the date as it was given. For each spelling that it
names, it adds each attested parent that's left out and isn't also ruled out, in the list's order:

    as of 2001, no tree keeps the evidence: "plzzz" can't be traced back to a fresh coinage; "plzzz" is attested from "plzz", which is left out

## Putting in the real module

1. Name it on the `# files:` line of requirements.txt, and call it from src/old_module.py.
2. Keep its settings, as below.
3. Build again.
4. Check a price that depends on each setting against what the module gives by itself.

**The module runs in a sandbox, where it sees neither a settings file beside it nor your environment
variables.** If those are optional, it uses its default prices without a word, and the exit code is 0.

**To keep a settings file,** list it in requirements.txt too:

    # files: legacy/slang_tree.py legacy/prices.ini

That isn't enough if the module opens it by a relative name, as in `settings.read("prices.ini")`.
Have it look beside itself:

    import pathlib
    settings.read(pathlib.Path(__file__).with_name("prices.ini"))

**To keep an environment variable,** set it in src/old_module.py, above the `try` that imports the
module:

    import os
    os.environ["SLANG_COINAGE"] = "20"

The build copies both, so build again whenever a setting changes. Each way was tried on a copy of the
stand-in that took its `COINAGE` of 20 from there, and coining "please" then cost 26 instead of 10.

## What's proved, checked and tested

The proofs start from the spellings, evidence and date as they were read, and from Python's answers
as src/old_module.py passed them on. They end with the trees that are found. Reading the input
correctly, and drawing those trees, are only tested. With `--as-of`, the trees are those of the
spellings that stay.

**Proved of the old tree and the new one,** whatever Python answers. The claims are in
src/comparison.stet and src/trees.stet, and the reasoning is in src/proofs/.

- Both trees are *valid*: each spelling has exactly one parent or is a fresh coinage, none is its own
  ancestor, and no parent is definitely later than its child.
- The new tree costs no more than the old one, or than any other valid tree. Of the valid trees that
  cost the same, none keeps more of the old tree's links.
- The old tree is the one that Python gave for these spellings, and each price is what it answered
  for that very link.
- A link's alternatives are exactly the other origins that its spelling has in equally cheap trees.
- Finding the two trees fails only if Python reports an error, such as a bad price, or gives a tree
  that isn't valid.

**Proved of the evidence tree.** The claims are in src/revision.stet, src/evidence.stet and
src/main.stet.

- It's valid and keeps all of the evidence, and no such tree is cheaper, at the same prices. Of those
  that cost the same, none keeps more of the new tree's links.
- A link's alternatives are exactly the other origins that its spelling has in equally cheap trees
  that keep the evidence.
- Once its rows have been read, the evidence is refused only if no valid tree keeps it. The spellings
  to blame are exactly those that no allowed links trace back to a fresh coinage, in the list's order.
- Evidence never changes the old tree or the new one, and asks nothing more of the old module.

**Proved of `--as-of`.** The claims are in src/cutoff.stet, src/evidence.stet and src/main.stet.

- The trees have exactly the spellings whose ranges begin by that day, with their ranges unchanged.
  They're worked out from those alone, in the list's order. Without the option, every spelling stays.
- The old module is asked nothing about a spelling that's left out.
- The code that checks the evidence's rows is given the whole list, whatever the day.
- The search behind a refusal's clauses finds exactly the given spellings' attested parents that are
  left out and aren't ruled out. What it's given, and the clauses' words and order, are only tested.

**Also proved:**

- Once the old module has answered, the searches for the new tree, the evidence tree and their
  alternatives end, and never crash. That supposes enough memory and fewer than 2^31 spellings, and
  doesn't say how long they take.
- The search behind the cautions finds an ancestor that's definitely later if, and only if, a
  spelling has one.
- No text in either CSV file can crash its reader, and no spelling is read into the list twice.
- A run that succeeds prints the report on those trees, and nothing else. If a file is refused, or
  the old module fails, no tree is printed.

**Checked on every run:** what the old module answers. Each price has to be a whole number in range,
and its tree has to be valid.

**Only tested:**

- Drawing the report: the branches, the order of siblings, the prices and totals, the marks, the
  cautions, `(attested)` and the changes. The whole text is compared with a plain model's, on 1,000
  random families, and on 2,000 with random evidence wherever some tree keeps it.
- That no alternative is listed twice, their order, and that a caution names the nearest ancestor
  that's definitely later.
- That a good list is accepted, and that all of its spellings and dates are read correctly, on 2,000
  random lists in random layouts.
- That good rows of evidence are accepted and read correctly, and that the first bad row of either
  file is refused, even at a date that leaves it out, on examples.
- That rows joined by ditto marks are refused with their first line, and that other notes of several
  lines change nothing, on thousands of random files of both kinds.
- That empty rows change nothing but line numbers, and direction marks nothing at all, on 2,000
  random files each.
- That the date of `--as-of` is read as its last day, and that a bad date or a repeated option is
  refused, on examples.
- That `--as-of` prints what copies of the two files would, with the rows that name a later spelling
  deleted, on 300 random families. The exception is a spelling whose attested origins are all left
  out: such copies would forget them, but `--as-of` refuses the evidence. Each refusal's date and
  clauses are compared too.
- The exit codes, and what each refusal says, on examples.
- src/old_module.py, which passes questions to the old module and checks its prices.
  test/bad_module.py runs the built program on modules that misbehave.
