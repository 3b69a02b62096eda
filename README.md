# Family Trees of Slang

Finds the cheapest tree of descent among a slang word's spellings, whose dates are uncertain. An old
Python module prices each change, and attaches each spelling to its nearest predecessor. This command
keeps those prices, finds a minimum spanning arborescence, and prints both trees. Given the
researcher's evidence, it adds a third: the cheapest tree that keeps it.

The old module wasn't supplied, so **legacy/slang_tree.py is a stand-in with invented prices.** To
use the real one, name it in requirements.txt, call it from src/old_module.py, and build again.

## Running it

Building needs Python 3.11 or later and a C compiler. Keep the folder main.foreign beside the program.

    stet build
    tmp/main examples/please.csv

```text
Old tree, attached in date order: costs 40
please          1985 to 1990     10  fresh coinage
├─ pls          1992 to 1998      6
│  ├─ plz       1994 to 1999      2
│  │  ├─ plzzz  2000 to 2004      4
│  │  ├─ plzz   2002-06 to 2006   2
│  │  └─ PLZ    2003              3
│  └─ plx       2004 to 2005      5
│     └─ plox   2006 to 2009      4
├─ pleeeease    1996 to 2002      3
└─ pleease      1999 to 2005      1

New tree, the cheapest: costs 37, which is 3 less
please             1985 to 1990     10  fresh coinage
├─ pls             1992 to 1998      6
│  ├─ plz          1994 to 1999      2
│  │  ├─ plzz      2002-06 to 2006   2
│  │  │  └─ plzzz  2000 to 2004      2
│  │  └─ PLZ       2003              3
│  └─ plx          2004 to 2005      5  * or from "plz"
│     └─ plox      2006 to 2009      4
└─ pleease         1999 to 2005      1
   └─ pleeeease    1996 to 2002      2

* An equally cheap tree has this link instead. Others may have to change with it.
```

Each line has a spelling, its dates and the price of its link. A parent may not be *definitely later*
than its child, which means that its range begins after the child's has ended. A more distant
ancestor can be, and then a caution follows the new tree.

The input is a CSV file, or standard input, with the columns `spelling`, `earliest` and `latest`. A
date is a year, a month or a day: `2009`, `2009-03` or `2009-03-14`. Python prices every possible
link, so 300 spellings take a few seconds, and 1,500 about two minutes.

The exit code is 1 for a mistake in the list or the evidence, or for evidence that no tree keeps, 2
for a wrong option or a file that can't be read, 3 if output was lost, and 4 if the old module
raised an exception, called `sys.exit`, gave a price that isn't a whole number from 0 to 2^32 - 1,
or gave a tree that breaks a rule. That includes a failure to import it. If it kills Python itself,
as `os._exit` does, the code is 2 during the import and 101 afterward. A closed pipe, as after `|
head`, ends the command quietly with 141.

## Evidence

    tmp/main --evidence examples/please-evidence.csv examples/please.csv

The evidence is a CSV file with the columns `spelling`, `finding` and `parent`. Its rows may repeat,
and come in any order.

| Finding | Parent | Meaning |
|-|-|-|
| `from` | a spelling that isn't definitely later | This link is attested. |
| `coined` | blank | A fresh coinage is attested. |
| `not from` | a spelling | This isn't the direct parent, even if another row says so. |
| `not coined` | blank | It isn't a fresh coinage, even if another row says so. |

A spelling that has attested origins gets one of them. The first two trees are printed as usual, and
then the third, with any marks and cautions of its own, and how it differs from the new tree:

```text
Evidence tree: costs 39, which is 2 more than the new tree
please            1985 to 1990     10  fresh coinage
├─ pls            1992 to 1998      6
│  └─ plz         1994 to 1999      2
│     ├─ plzzz    2000 to 2004      4
│     ├─ plzz     2002-06 to 2006   2
│     ├─ PLZ      2003              3
│     └─ plx      2004 to 2005      5  (attested)
│        └─ plox  2006 to 2009      4
└─ pleease        1999 to 2005      1
   └─ pleeeease   1996 to 2002      2

Changed: "plzzz" is from "plz", not from "plzz".
Changed: "plx" is from "plz", not from "pls".
```

The first bad row is refused with its line. If the rows are good but no tree keeps them all, the
command names the spellings that can't be traced back to a fresh coinage. Evidence needs no more
prices, so it adds little time. Giving `--evidence` twice is a wrong option.

## The family at a date

    tmp/main --as-of 1995 examples/please.csv

```text
Old tree, attached in date order: costs 18
please     1985 to 1990  10  fresh coinage
└─ pls     1992 to 1998   6
   └─ plz  1994 to 1999   2

New tree, the cheapest: costs 18, which is the same
please     1985 to 1990  10  fresh coinage
└─ pls     1992 to 1998   6
   └─ plz  1994 to 1999   2
```

The date is a year, a month or a day, and stands for its last day, so `1995` means 1995-12-31. Any
other date, or a second `--as-of`, is a wrong option. A spelling is left out if its range begins
after that day. Every tree is worked out afresh for those that stay, and only they are priced.

Every row of both files is still checked against the whole list, and evidence may name a spelling
that's left out. A spelling that stays has to get one of its attested origins as usual, and that
can't be a parent that's left out. **If it has no other, no tree keeps the evidence at that date,**
and the command names the spelling. The other two trees can still be had without `--evidence`.

## What's proved, checked and tested

**Proved, whatever Python answers,** of any pair of trees that gets as far as being drawn. The claims
are in src/comparison.stet and src/trees.stet, and the reasoning is in src/proofs/.

- Each spelling has exactly one parent or is a fresh coinage, and none is its own ancestor.
- A parent is never definitely later than its child.
- The new tree costs no more than the old one, or than any other that keeps those two rules. Of the
  trees that cost the same, none keeps more of the old tree's links.
- The old tree is the one that src/old_module.py gave for these spellings, and each price is what it
  answered for that very link.
- The alternatives that are found for a link are exactly the other origins that its spelling has in
  equally cheap trees.

**Proved of the evidence tree,** for the rows as they were read. The claims are in src/revision.stet,
src/evidence.stet and src/main.stet.

- It keeps the first two rules and all of the evidence, and no tree that does is cheaper, at the same
  prices. Of those that cost the same, none keeps more of the new tree's links.
- The alternatives that are found for a link are exactly the other origins that its spelling has in
  equally cheap trees that keep the evidence.
- Good rows are refused only when no tree keeps them. The spellings that are found to be untraceable
  are exactly those that no allowed links trace back to a fresh coinage, in the list's order.
- The old tree and the new one are found and drawn from the list alone, and the old module is only
  asked for that one comparison.

**Proved of `--as-of`,** for the day as it was read. The claims are in src/cutoff.stet and
src/main.stet. With that option, all that's above is about the spellings that stay.

- The spellings that are compared are exactly those whose ranges begin by that day, unchanged and in
  the list's order. Without the option, they're the whole list.
- The old module is asked nothing about a spelling that's left out.
- The evidence is read against the whole list, whatever the day.

**Also proved:**

- A comparison only fails if the old module does, or gives a bad price, or a tree that breaks one of
  the first two rules.
- Once the old module has answered, the searches for the new tree, the evidence tree and their
  alternatives end, and never panic. That supposes enough memory and fewer than 2^31 spellings, and
  doesn't say how long they take.
- The search behind the cautions finds an ancestor that's definitely later if, and only if, a
  spelling has one.
- Reading either CSV never panics, and the list never gives two spellings that have the same
  characters.
- When it succeeds, `run` in src/main.stet has printed just the report on the spellings that it read
  and didn't leave out, and then the one on any evidence. If reading or comparing them fails, or the
  evidence is refused, it has printed nothing.

**Checked on every run:** what the old module answers. Each price has to be a whole number in range,
and its tree has to keep the first two rules.

**Only tested:**

- Drawing the report: the branches, the order of siblings, the prices and totals, the marks, the
  cautions, `(attested)` and the changes. The whole text is compared with a plain model's, on 1,000
  random families, and on 2,000 with random evidence wherever some tree keeps it.
- That no alternative is listed twice, their order, and that a caution names the nearest ancestor
  that's definitely later.
- That a good CSV file is accepted, and that all of its spellings and dates are read correctly, on
  2,000 random lists in random layouts. The proofs take them as they were read.
- That the evidence's rows are read correctly, that the first bad one is refused, and what each
  refusal says, on examples.
- That the date of `--as-of` is read as its last day, that a bad date or a repeated option is
  refused, and that a bad row is refused at a date that leaves it out, on examples. On 300 random
  families, the whole output is compared with what trimmed copies of the two files give.
- src/old_module.py, which passes questions to the old module and checks its prices.
  test/bad_module.py runs the built program on modules that misbehave.
