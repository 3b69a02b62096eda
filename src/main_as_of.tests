// The command with `--as-of`.
import server/scenarios { CommandResult, run_command }
import ./helpers { list_header }
import ./main { no_tree, refusal, run_on, with_tool, wrong_option }
import ./model {
  RandomModule, cut_links, list_text, random_findings, random_spellings, trimmed_rows,
}
import ./old_module { OldModule }
import ./samples { empty_trees, longer_please, shuffled_please, trees_of_2001, two_words }

test "the trees are worked out afresh without the spellings that begin later" with scenarios {
  with_tool(() => {
    expect run_on(longer_please, as_of: "2001") == CommandResult { stdout: trees_of_2001 }
  })
}

test "a month includes its last day, and not the next" with scenarios {
  stdout = """
    Old tree, attached in date order: costs 9
    yeet      2014-01 to 2014-02     8  fresh coinage
    └─ yeeet  2014-02-28 to 2014-06  1

    New tree, the cheapest: costs 9, which is the same
    yeet      2014-01 to 2014-02     8  fresh coinage
    └─ yeeet  2014-02-28 to 2014-06  1

    """

  with_tool(() => {
    list = "{list_header}yeeeet,2014-03-01,2015\nyeet,2014-01,2014-02\nyeeet,2014-02-28,2014-06\n"
    expect run_command("--as-of 2014-02", input: list) == CommandResult { stdout }
  })
}

test "a date before every spelling gives what an empty list does" with scenarios {
  with_tool(() => {
    expect run_on(longer_please, as_of: "1984-12-31") == CommandResult { stdout: empty_trees }
    expect run_on(longer_please, evidence: "plx,from,plz", as_of: "1984-12-31")
      == run_on(list_header, evidence: "")
  })
}

test "a bad date, or a second one, is a wrong option" with scenarios {
  with_tool(() => {
    expect run_on(longer_please, as_of: "2003-02-29")
      == wrong_option("--as-of has to be a date such as 2009, 2009-03 or 2009-03-14")
    expect run_command("--as-of 2001 --as-of 2001 words.csv")
      == wrong_option("--as-of was given twice")
  })
}

test "a bad row is refused even if its spelling is left out" with scenarios {
  with_tool(() => {
    expect run_on("{longer_please}plzkthx,2010,2008\n", as_of: "2001")
      == refusal(1, "line 9: earliest is after latest")
    expect run_on("{longer_please}pls,2010,2011\n", as_of: "2001")
      == refusal(1, "line 9: the spelling is already on an earlier line")
    expect run_on(longer_please, evidence: "plz,from,pls\nplox,from,pliz\n", as_of: "2001")
      == refusal(1, "in the evidence: line 3: the parent isn't in the list")
    for rows in ["pls,from,plox", "plx,from,plox"] {
      expect run_on(longer_please, evidence: rows, as_of: "2001")
        == refusal(1, "in the evidence: line 2: the parent is definitely later than the spelling")
    }
  })
}

// With evidence

test "evidence may name spellings that are left out" with scenarios {
  stdout = """
    Old tree, attached in date order: costs 29
    please          1985 to 1990     10  fresh coinage
    └─ pls          1992 to 1998      6
       ├─ plz       1994 to 1999      2
       │  ├─ plzzz  2000 to 2004      4
       │  └─ plzz   2002-06 to 2006   2
       └─ plx       2004 to 2005      5

    New tree, the cheapest: costs 27, which is 2 less
    please             1985 to 1990     10  fresh coinage
    └─ pls             1992 to 1998      6
       ├─ plz          1994 to 1999      2
       │  └─ plzz      2002-06 to 2006   2
       │     └─ plzzz  2000 to 2004      2
       └─ plx          2004 to 2005      5  * or from "plz"

    * An equally cheap tree has this link instead. Others may have to change with it.

    Evidence tree: costs 27, which is the same as the new tree
    please             1985 to 1990     10  fresh coinage
    └─ pls             1992 to 1998      6
       └─ plz          1994 to 1999      2
          ├─ plzz      2002-06 to 2006   2
          │  └─ plzzz  2000 to 2004      2
          └─ plx       2004 to 2005      5  (attested)

    Changed: "plx" is from "plz", not from "pls".

    """

  with_tool(() => {
    rows = "plox,from,plx\nplx,from,plz\nplzzz,not from,plox\nplox,not coined,\n"
    expect run_on(longer_please, evidence: rows, as_of: "2005") == CommandResult { stdout }
  })
}

test "a spelling whose attested parent is left out needs another attested origin" with scenarios {
  stdout = """
    {trees_of_2001}
    Evidence tree: costs 27, which is 5 more than the new tree
    please     1985 to 1990  10  fresh coinage
    └─ pls     1992 to 1998   6
       └─ plz  1994 to 1999   2
    plzzz      2000 to 2004   9  fresh coinage (attested)

    Changed: "plzzz" is a fresh coinage, not from "plz".

    """

  with_tool(() => {
    expect run_on(longer_please, evidence: "plzzz,from,plzz\nplzzz,coined,", as_of: "2001")
      == CommandResult { stdout }
    expect run_on(longer_please, evidence: "plzzz,from,plzz", as_of: "2001")
      == no_tree(`"plzzz"`, as_of: "2001", cut: [("plzzz", "plzz")])
  })
}

test "an attested parent that stays is used in place of one that's left out" with scenarios {
  stdout = """
    Old tree, attached in date order: costs 27
    please          1985 to 1990  10  fresh coinage
    └─ pls          1992 to 1998   6
       └─ plz       1994 to 1999   2
          ├─ plzzz  2000 to 2004   4
          └─ pleez  2001 to 2005   5

    New tree, the cheapest: costs 27, which is the same
    please          1985 to 1990  10  fresh coinage
    └─ pls          1992 to 1998   6
       └─ plz       1994 to 1999   2
          ├─ plzzz  2000 to 2004   4
          └─ pleez  2001 to 2005   5

    Evidence tree: costs 33, which is 6 more than the new tree
    please       1985 to 1990  10  fresh coinage
    └─ pls       1992 to 1998   6
       ├─ plz    1994 to 1999   2
       └─ plzzz  2000 to 2004   6  (attested)
    pleez        2001 to 2005   9  fresh coinage (attested)

    Changed: "plzzz" is from "pls", not from "plz".
    Changed: "pleez" is a fresh coinage, not from "plz".

    """

  with_tool(() => {
    rows = "plzzz,from,plzz\nplzzz,from,pls\npleez,from,plx\npleez,coined,\n"
    expect run_on(shuffled_please, evidence: rows, as_of: "2001") == CommandResult { stdout }
  })
}

test "a refusal gives the date, and each attested parent that it leaves out" with scenarios {
  rows = """
    plzzz,from,plx
    plzzz,from,plzz
    plzzz,from,PLZ
    plzzz,from,plzz
    plzzz,not from,PLZ
    plz,from,pls

    """

  with_tool(() => {
    expect run_on("{longer_please}PLZ,2003,2003\n", evidence: rows, as_of: "2002-05") == refusal(
      1,
      `as of 2002-05, no tree keeps the evidence: "plzzz" can't be traced back to a fresh coinage; `
        + `"plzzz" is attested from "plzz", which is left out; `
        + `"plzzz" is attested from "plx", which is left out`,
    )
  })
}

test "a refusal's clauses are in the list's order, by spelling and then by parent" with scenarios {
  with_tool(() => {
    rows = "pleez,from,plx\npleez,from,plzz\nplzzz,from,PLZ\nplzzz,from,pleez\n"
    expect run_on(shuffled_please, evidence: rows, as_of: "2001")
      == no_tree(`"plzzz", "pleez"`, as_of: "2001", cut: [
        ("plzzz", "PLZ"),
        ("pleez", "plzz"),
        ("pleez", "plx"),
      ])
  })
}

test "only the spellings that stay are traced, and only through each other" with scenarios {
  with_tool(() => {
    cycle = "plx,from,plzz\nplzz,from,plx"
    expect run_on(longer_please, evidence: cycle, as_of: "2001")
      == run_on(longer_please, evidence: "", as_of: "2001")
    expect run_on(longer_please, evidence: cycle, as_of: "2005")
      == no_tree(`"plzz", "plx"`, as_of: "2005")
    expect run_on(two_words, evidence: "sooo,not coined,", as_of: "2001")
      == no_tree(`"sooo"`, as_of: "2001")
  })
}

test "a date gives what trimmed copies of the two files would, and explains a refusal"
    with scenarios {
  var refused = 0, explained = 0
  for seed in 0..300 {
    listed = random_spellings(u64(seed), seed % 11)
    found = random_findings(u64(seed), listed)
    year = 1999 + seed % 6
    kept = listed.filter(word => word.first_seen.earliest.year <= year)
    with OldModule = RandomModule { seed: u64(seed) } {
      with_tool(() => {
        expect run_on(list_text(listed), as_of: "{year}") == run_command("", input: list_text(kept))

        all_rows = trimmed_rows(found, listed, listed)
        outcome = run_on(list_text(listed), evidence: all_rows, as_of: "{year}")
        copied = run_on(list_text(kept), evidence: trimmed_rows(found, listed, kept))
        if copied.exit_code == 0 {
          expect outcome == copied
          return
        }

        named = kept.filter(word => copied.stderr.contains("\"{word.text}\""))
        names = named.map(word => "\"{word.text}\"").join(", ")
        links = cut_links(found, listed, kept, named)
        expect copied == no_tree(names)
        expect outcome == no_tree(names, as_of: "{year}", cut: links)
        refused += 1
        if not links.is_empty() { explained += 1 }
      })
    }
  }

  expect 30 < refused < 150
  expect 10 < explained < refused
}
