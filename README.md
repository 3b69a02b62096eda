# Family Trees of Slang

This command is for a researcher who has several spellings of a slang word, and a rough range of
dates for each one's first appearance. It works out which spelling descends from which.

An old Python module puts a price on each change of spelling, such as a stretched vowel or a dropped
letter, and on coining a spelling afresh. It then attaches each spelling to its nearest predecessor.
This command keeps those prices, finds the cheapest whole tree (a minimum spanning arborescence), and
prints it below the old module's tree.

The old module wasn't supplied, so **legacy/slang_tree.py is a stand-in with invented prices.** To
use the real one, see [Putting in the real module](#putting-in-the-real-module).

## Running it

The list of spellings is a CSV file with the columns `spelling`, `earliest` and `latest`. A date is a
year, a month or a day, such as `2009`, `2009-03` or `2009-03-14`. This is examples/please.csv:

```csv
spelling,earliest,latest
please,1985,1990
pleeeease,1996,2002
pleease,1999,2005
pls,1992,1998
plz,1994,1999
plzzz,2000,2004
plzz,2002-06,2006
PLZ,2003,2003
plx,2004,2005
plox,2006,2009
```

Building needs Stet, Python 3.11 or later, and a C compiler. From the top of the project, run:

    stet build
    tmp/main examples/please.csv

```text
Old tree, attached in date order: costs 40
please          1985 to 1990     10  fresh coinage
├─ pls          1992 to 1998      6
│  ├─ plz       1994 to 1999      2
│  │  ├─ plzzz  2000 to 2004      4
│  │  ├─ plzz   2002-06 to 2006   2
│  │  └─ PLZ    2003              3
│  └─ plx       2004 to 2005      5
│     └─ plox   2006 to 2009      4
├─ pleeeease    1996 to 2002      3
└─ pleease      1999 to 2005      1

New tree, the cheapest: costs 37, which is 3 less
please             1985 to 1990     10  fresh coinage
├─ pls             1992 to 1998      6
│  ├─ plz          1994 to 1999      2
│  │  ├─ plzz      2002-06 to 2006   2
│  │  │  └─ plzzz  2000 to 2004      2
│  │  └─ PLZ       2003              3
│  └─ plx          2004 to 2005      5  * or from "plz"
│     └─ plox      2006 to 2009      4
└─ pleease         1999 to 2005      1
   └─ pleeeease    1996 to 2002      2

* An equally cheap tree has this link instead. Others may have to change with it.
```

Each line has a spelling, its dates and the price of its link to its parent. A `*` marks a link that
has an equally cheap alternative, which is another parent, or a fresh coinage, that the spelling has
in some whole tree of the same total cost.

A parent may not be *definitely later* than its child, which means that its range begins after the
child's has ended. A more distant ancestor can be, and then a caution follows the tree.

If you give `-` or no file, the list is read from standard input. If you move the program, keep the
folder main.foreign beside it.

Python prices every possible link, so 300 ordinary spellings take a few seconds, and 1,500 take about
two minutes. Long spellings are slower: 140 stretched forms of "no" take about a minute.

## Adding evidence

If you know that some links are true or false, put those findings in a second CSV file, with the
columns `spelling`, `finding` and `parent`. This is examples/please-evidence.csv, whose `source`
column is ignored:

```csv
spelling,finding,parent,source
plx,from,plz,a forum post of 2004
plzzz,not from,plzz,
```

| Finding | Parent | Meaning |
|-|-|-|
| `from` | a spelling that isn't definitely later | This link is attested. |
| `coined` | blank | A fresh coinage is attested. |
| `not from` | a spelling | This isn't the direct parent, even if another row says so. |
| `not coined` | blank | It isn't a fresh coinage, even if another row says so. |

Rows may repeat, and come in any order. A spelling that has attested origins gets one of them. The
evidence is always a named file, and never standard input:

    tmp/main --evidence examples/please-evidence.csv examples/please.csv

The first two trees are printed as usual. Then comes the cheapest tree that keeps the evidence, with
any marks and cautions of its own, and how it differs from the new tree:

```text
Evidence tree: costs 39, which is 2 more than the new tree
please            1985 to 1990     10  fresh coinage
├─ pls            1992 to 1998      6
│  └─ plz         1994 to 1999      2
│     ├─ plzzz    2000 to 2004      4
│     ├─ plzz     2002-06 to 2006   2
│     ├─ PLZ      2003              3
│     └─ plx      2004 to 2005      5  (attested)
│        └─ plox  2006 to 2009      4
└─ pleease        1999 to 2005      1
   └─ pleeeease   1996 to 2002      2

Changed: "plzzz" is from "plz", not from "plzz".
Changed: "plx" is from "plz", not from "pls".
```

If no tree keeps all of the rows, the command names the spellings that can't be traced back to a
fresh coinage. Evidence needs no more prices, so it adds little time.

## The family at a date

To see the family as it stood at some date, give that date with `--as-of`:

    tmp/main --as-of 1995 examples/please.csv

```text
Old tree, attached in date order: costs 18
please     1985 to 1990  10  fresh coinage
└─ pls     1992 to 1998   6
   └─ plz  1994 to 1999   2

New tree, the cheapest: costs 18, which is the same
please     1985 to 1990  10  fresh coinage
└─ pls     1992 to 1998   6
   └─ plz  1994 to 1999   2
```

The date is a year, a month or a day, and stands for its last day, so `1995` means 1995-12-31. A
spelling is left out if its range begins after that day. Every tree is worked out afresh for those
that stay, and only they are priced.

Every row of both files is still checked against the whole list, and evidence may name a spelling
that's left out. A spelling that stays has to get one of its attested origins as usual, and that
can't be a parent that's left out. **If it has no other, no tree keeps the evidence at that date,**
and the command names the spelling. The other two trees can still be had without `--evidence`.

With `--as-of`, that refusal always begins with the date as it was given. For each spelling that it
names, it adds each attested parent that's left out and isn't also ruled out, in the list's order:

    as of 2001, no tree keeps the evidence: "plzzz" can't be traced back to a fresh coinage; "plzzz" is attested from "plzz", which is left out

## How both files are read

The first bad row of either file is refused, with its line number. A row whose cells are all blank is
skipped, even before the header, but it still counts in line numbers.

Both files are read as if their direction marks, which often come with pasted Hebrew or Arabic, had
been deleted. Those are U+061C, U+200E, U+200F, U+202A to U+202E, and U+2066 to U+2069.

### Ditto marks

In CSV, a `"` opens a quoted cell, which may run over several lines. So two ditto marks would read as
one long note, and the rows between them would be lost. In both files, a row that runs over several
lines is refused if two or more of them *look like rows*. To tell, a line is split at every comma,
and spaces and quotes are taken off each piece's ends. It looks like a row of the list if the pieces
in the places of `earliest` and `latest` are both dates, and of the evidence if the piece in the
place of `finding` is one of the four findings.

**No rule can always tell ditto marks from a note, and this one can err both ways:**

- A row is still lost without a word if fewer than two of the joined lines look like rows. A line
  doesn't if its date or finding is mistyped, or is shifted by a comma in a quoted cell before it, as
  in `"o, rly",2003,2005,"`. So write out what a ditto mark stands for.
- A real note is refused if it makes two lines look like rows, counting the row's own, as it may if
  it quotes another row. Reword it, or put it on one line.

## Exit codes

| Code | Meaning |
|-|-|
| 0 | The trees were printed. |
| 1 | The list or the evidence has a mistake, or no tree keeps the evidence. |
| 2 | A file can't be read, or an option is wrong. That includes a bad date for `--as-of`, and an option that's given twice, even with the same value. |
| 3 | Output was lost. |
| 4 | The old module couldn't be imported, raised an exception, called `sys.exit`, gave a price that isn't a whole number from 0 to 2^32 - 1, or gave a tree that isn't valid. No tree is printed. |
| 141 | The pipe was closed, as it is after `\| head`. The command ends quietly. |

If the old module kills Python itself, as `os._exit` does, the code is 2 during the import and 101
afterward.

## Putting in the real module

1. Name it on the `# files:` line of requirements.txt, and call it from src/old_module.py.
2. Keep its settings, as below.
3. Build again.
4. Check a price that depends on each setting against what the module gives by itself.

**The module runs in a sandbox, where it sees neither a settings file beside it nor your environment
variables.** It has only the files in requirements.txt. If its settings are optional, it uses its
default prices without a word, and the exit code is 0.

**To keep a settings file,** list it in requirements.txt too:

    # files: legacy/slang_tree.py legacy/prices.ini

That isn't enough if the module opens it by a relative name, as in `settings.read("prices.ini")`.
Have it look beside itself:

    import pathlib
    settings.read(pathlib.Path(__file__).with_name("prices.ini"))

**To keep an environment variable,** set it in src/old_module.py, above the `try` that imports the
module:

    import os
    os.environ["SLANG_COINAGE"] = "20"

The build copies both, so build again whenever a setting changes. Each way was tried on a copy of the
stand-in that took its `COINAGE` of 20 from there, and coining "please" then cost 26 instead of 10.

## What's proved, and what's only tested

The proofs start from the spellings, evidence and date as they were read, and from Python's answers
as src/old_module.py passed them on. They end with the trees that are found. Reading the input
correctly, and drawing those trees, are only tested.

### Proved

These hold for every input, whatever Python answers. The claims are beside the code in src/, and the
longer reasoning is in src/proofs/.

- Every tree is *valid*: each spelling has exactly one parent or is a fresh coinage, none is its own
  ancestor, and no parent is definitely later than its child.
- The old tree is the one that Python gave, and each price is what it answered for that very link.
- No valid tree is cheaper than the new tree, so it never costs more than the old one. The evidence
  tree is a cheapest of the valid trees that keep all of the evidence.
- Of equally cheap trees, the new tree keeps as many of the old tree's links as any, and the evidence
  tree as many of the new tree's.
- A link's alternatives are exactly the other origins that its spelling has in equally cheap trees.
  For the evidence tree, those have to keep the evidence too.
- The trees have exactly the spellings whose ranges begin by the date, or all of them if there's no
  date. The old tree and the new one are worked out from those alone, in the list's order, so neither
  they nor what Python is asked depend on the evidence or on a spelling that's left out.
- The code that checks the evidence's rows is given the whole list, whatever the date. Good rows are
  refused only if no valid tree keeps them.
- The searches behind the cautions and the refusals find exactly what they look for: whether a
  spelling has an ancestor that's definitely later, which spellings can't be traced back to a fresh
  coinage, and which of the given spellings' attested parents are left out and aren't ruled out.
- Finding the old tree and the new one fails only if Python reports an error, such as a bad price, or
  gives a tree that isn't valid.
- Once Python has answered, the searches for the trees and their alternatives end, and never crash.
  That supposes enough memory and fewer than 2^31 spellings, and doesn't say how long they take.
- No text in either file can crash its reader, and no spelling is read into the list twice.
- A run that succeeds prints the report on those trees, and nothing else. If a file is refused, or
  the old module fails, no tree is printed.

### Checked on every run

The old module's answers can't be proved. So each price has to be a whole number in range, and its
tree has to be valid, or else the command says so and prints no tree.

### Only tested

- Reading the files is tested on thousands of random ones, with varied layouts, ditto marks, notes of
  several lines, empty rows and direction marks. The meaning of each finding, the refusal of bad rows
  and the options are tested on examples.
- The report's whole text is compared with a plain model's on thousands of random families, with and
  without evidence. That covers the branches, the totals, the marks and their order, the changes,
  and that a caution names the nearest ancestor that's definitely later.
- The output with `--as-of` is compared, on 300 random families, with that for copies of the files
  from which the later spellings are deleted. A refusal's date, spellings and parents are compared
  with a plain model's.
- The exit codes and the words of each message are tested on examples.
- src/old_module.py, which passes questions to the old module and checks its prices, is tested by
  running the built program on modules that misbehave.

To check all of this, run `stet prove --thorough`, and then `stet test --thorough --scripts`.
