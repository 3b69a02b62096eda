// These tests run the real main on a simulated machine.
import server/scenarios { CommandResult, run_command, start_command, write_file }
import ./helpers { evidence_header, list_header }
import ./model { RandomModule, random_findings, random_spellings }
import ./old_module { OldModule }

const words = "{list_header}sooo,2000,2004\nso,2002,2006\n"

const both_trees = """
  Old tree, attached in date order: costs 12
  sooo   2000 to 2004  8  fresh coinage
  └─ so  2002 to 2006  4

  New tree, the cheapest: costs 8, which is 4 less
  so       2002 to 2006  6  fresh coinage
  └─ sooo  2000 to 2004  2

  """

fn with_tool(scene: fn()) {
  scenarios.run(main, autostart: false, files: [("words.csv", words)], scene)
}

fn refusal(exit_code: u8, message: Str) -> CommandResult {
  CommandResult { exit_code, stderr: "slang-trees: {message}\n" }
}

test "spellings are read from a file or from standard input" with scenarios {
  with_tool(() => {
    expected = CommandResult { stdout: both_trees }
    expect run_command("words.csv") == expected
    expect run_command("", input: words) == expected
    expect run_command("-", input: words) == expected
  })
}

test "bad input is reported, and nothing is printed" with scenarios {
  with_tool(() => {
    expect run_command("x") == refusal(2, `"x": no such file or folder`)
    expect run_command("", input: "{list_header}so,2005,2003")
      == refusal(1, "line 2: earliest is after latest")
    expect run_command("", input: "so,2003,2005")
      == refusal(1, "the first line has to name the columns spelling, earliest and latest")

    write_file("latin1.csv", concat([list_header, "ol", [0xe9], ",2003,2005"]))
    expect run_command("latin1.csv") == refusal(1, "the input isn't UTF-8")
  })
}

shared type BrokenModule {}

BrokenModule is OldModule {
  fn coinage_price(self, _word: Str) -> u32 { 1 }

  fn change_price(self, _parent: Str, _child: Str) -> u32 {
    fail glue.LibraryError { message: "no price" }
  }

  fn attach_in_date_order(self, _words: [Spelling]) -> List<Size?> { [none, none] }
}

test "an exception in the old module is reported" with scenarios, OldModule = BrokenModule {} {
  with_tool(() => {
    expect run_command("words.csv") == refusal(4, "the old module failed: no price")
  })
}

test "a reader that goes away ends the tool with 141" with scenarios {
  with_tool(() => {
    process = start_command("words.csv")
    process.close_output()
    expect process.wait_for_exit(1m) == 141
  })
}

const please = """
  spelling,earliest,latest
  please,1985,1990
  pls,1992,1998
  plz,1994,1999
  plx,2004,2005
  plox,2006,2009

  """

const please_trees = """
  Old tree, attached in date order: costs 27
  please         1985 to 1990  10  fresh coinage
  └─ pls         1992 to 1998   6
     ├─ plz      1994 to 1999   2
     └─ plx      2004 to 2005   5
        └─ plox  2006 to 2009   4

  New tree, the cheapest: costs 27, which is the same
  please         1985 to 1990  10  fresh coinage
  └─ pls         1992 to 1998   6
     ├─ plz      1994 to 1999   2
     └─ plx      2004 to 2005   5  * or from "plz"
        └─ plox  2006 to 2009   4

  * An equally cheap tree has this link instead. Others may have to change with it.

  """

fn run_with_evidence(list: Str, rows: Str) -> CommandResult {
  write_file("list.csv", list)
  write_file("evidence.csv", "{evidence_header}{rows}")
  run_command("--evidence evidence.csv list.csv")
}

test "an attested link settles a tie" with scenarios {
  stdout = """
    {please_trees}
    Evidence tree: costs 27, which is the same as the new tree
    please            1985 to 1990  10  fresh coinage
    └─ pls            1992 to 1998   6
       └─ plz         1994 to 1999   2
          └─ plx      2004 to 2005   5  (attested)
             └─ plox  2006 to 2009   4

    Changed: "plx" is from "plz", not from "pls".

    """

  with_tool(() => {
    rows = "plx,from,plz\n"
    expect run_with_evidence(please, rows) == CommandResult { stdout }
  })
}

test "a coinage can be attested or ruled out, and so can a parent" with scenarios {
  stdout = """
    Old tree, attached in date order: costs 27
    yes         1900          7  fresh coinage
    ├─ yas      2009 to 2013  3
    │  ├─ yass  2010 to 2013  2
    │  └─ yaas  2012 to 2014  1
    └─ yeet     2014          6
    yeah        1901 to 1910  8  fresh coinage

    New tree, the cheapest: costs 27, which is the same
    yes         1900          7  fresh coinage
    ├─ yas      2009 to 2013  3
    │  ├─ yass  2010 to 2013  2
    │  └─ yaas  2012 to 2014  1
    └─ yeet     2014          6
    yeah        1901 to 1910  8  fresh coinage

    Evidence tree: costs 32, which is 5 more than the new tree
    yes            1900          7  fresh coinage
    ├─ yeah        1901 to 1910  9
    └─ yas         2009 to 2013  3
       └─ yaas     2012 to 2014  1
          └─ yass  2010 to 2013  4
    yeet           2014          8  fresh coinage (attested)

    Changed: "yeah" is from "yes", not a fresh coinage.
    Changed: "yass" is from "yaas", not from "yas".
    Changed: "yeet" is a fresh coinage, not from "yes".

    """

  with_tool(() => {
    list = """
      spelling,earliest,latest
      yes,1900,1900
      yeah,1901,1910
      yas,2009,2013
      yass,2010,2013
      yaas,2012,2014
      yeet,2014,2014

      """

    rows = "yeah,not coined,\nyeet,coined,\nyass,not from,yas\n"
    expect run_with_evidence(list, rows) == CommandResult { stdout }
  })
}

test "the list may come from standard input when there's evidence" with scenarios {
  stdout = """
    Old tree, attached in date order: costs 9
    lol          1990 to 2000  7  fresh coinage
    └─ lool      1995 to 2005  1
       └─ loool  1998 to 2006  1

    New tree, the cheapest: costs 9, which is the same
    lol          1990 to 2000  7  fresh coinage
    └─ lool      1995 to 2005  1
       └─ loool  1998 to 2006  1

    Evidence tree: costs 11, which is 2 more than the new tree
    lol         1990 to 2000  7  fresh coinage
    └─ loool    1998 to 2006  2
       └─ lool  1995 to 2005  2  (attested)

    Changed: "lool" is from "loool", not from "lol".
    Changed: "loool" is from "lol", not from "lool".

    """

  with_tool(() => {
    write_file(
      "evidence.csv",
      "Parent,source,FINDING,Spelling\n loool ,\"a forum, 2004\",From,lool\nloool,a chat log,from,lool\n",
    )
    list = "spelling,earliest,latest\nlol,1990,2000\nlool,1995,2005\nloool,1998,2006\n"
    expect run_command("--evidence evidence.csv", input: list) == CommandResult { stdout }
  })
}

test "sources may disagree, and ruling a link out wins" with scenarios {
  stdout = """
    {please_trees}
    Evidence tree: costs 32, which is 5 more than the new tree
    please         1985 to 1990  10  fresh coinage
    └─ pls         1992 to 1998   6
       ├─ plz      1994 to 1999   2
       │  └─ plox  2006 to 2009   9  (attested)
       └─ plx      2004 to 2005   5  (attested) * or from "plz"

    * An equally cheap tree has this link instead. Others may have to change with it.

    Changed: "plox" is from "plz", not from "plx".

    """

  with_tool(() => {
    rows = "plx,from,pls\nplx,from,plz\nplox,from,plx\nplox,from,plz\nplox,not from,plx\n"
    expect run_with_evidence(please, rows) == CommandResult { stdout }
  })
}

test "evidence with no rows draws the new tree again" with scenarios {
  stdout = """
    Old tree, attached in date order: costs 12
    sooo      2001          8  fresh coinage
    └─ soo    2000 to 2012  2
       └─ so  2010          2

    New tree, the cheapest: costs 8, which is 4 less
    so          2010          6  fresh coinage
    └─ soo      2000 to 2012  1
       └─ sooo  2001          1

    Caution: "sooo" descends from "so", which is definitely later.

    Evidence tree: costs 8, which is the same as the new tree
    so          2010          6  fresh coinage
    └─ soo      2000 to 2012  1
       └─ sooo  2001          1

    Caution: "sooo" descends from "so", which is definitely later.

    """

  with_tool(() => {
    list = """
      spelling,earliest,latest
      so,2010,2010
      soo,2000,2012
      sooo,2001,2001

      """

    rows = ""
    expect run_with_evidence(list, rows) == CommandResult { stdout }
  })
}

fn no_tree(names: Str) -> CommandResult {
  refusal(1, "no tree keeps the evidence: {names} can't be traced back to a fresh coinage")
}

test "evidence that no tree keeps is refused, with the spellings that it cuts off" with scenarios {
  with_tool(() => {
    expect run_with_evidence(please, "pls,from,plz\nplz,from,pls\n") == no_tree(`"pls", "plz"`)
    expect run_with_evidence(please, "plox,from,please\nplease,not coined,")
      == no_tree(`"please", "plox"`)
  })
}

test "a mistake in the evidence says that it's there" with scenarios {
  with_tool(() => {
    expect run_with_evidence(please, "plz,from,pls\npls,from,plox\n")
      == refusal(1, "in the evidence: line 3: the parent is definitely later than the spelling")
    expect run_with_evidence(please, "PLZ,not from,pls\n")
      == refusal(1, "in the evidence: line 2: the spelling isn't in the list")
    expect run_command("--evidence x words.csv")
      == refusal(2, `in the evidence: "x": no such file or folder`)
    expect run_command("--evidence words.csv words.csv") == refusal(
      1,
      "in the evidence: the first line has to name the columns spelling, finding and parent",
    )

    write_file("latin1.csv", concat([evidence_header, "ol", [0xe9], ",coined,"]))
    expect run_command("--evidence latin1.csv words.csv")
      == refusal(1, "in the evidence: the input isn't UTF-8")
  })
}

test "a mistake in the list comes before one in the evidence" with scenarios {
  with_tool(() => {
    expect run_with_evidence("{list_header}so,2005,2003", "zo,coined,")
      == refusal(1, "line 2: earliest is after latest")
  })
}

test "evidence is refused before anything is priced" with scenarios, OldModule = BrokenModule {} {
  with_tool(() => {
    expect run_with_evidence(words, "so,not coined,\nsooo,not coined,") == no_tree(`"sooo", "so"`)
    expect run_with_evidence(words, "so,coined,") == refusal(4, "the old module failed: no price")
  })
}

fn wrong_option(message: Str) -> CommandResult { refusal(2, "{message} (see --help)") }

test "a second evidence file is refused" with scenarios {
  with_tool(() => {
    write_file("list.csv", please)
    write_file("a.csv", "{evidence_header}plx,from,plz\n")
    write_file("b.csv", "{evidence_header}plox,coined,\n")
    expected = wrong_option("--evidence was given twice")
    expect run_command("--evidence a.csv --evidence b.csv list.csv") == expected
    expect run_command("--evidence=a.csv list.csv --evidence a.csv") == expected
  })
}

const longer_please = """
  spelling,earliest,latest
  plox,2006,2009
  please,1985,1990
  pls,1992,1998
  plz,1994,1999
  plzzz,2000,2004
  plzz,2002-06,2006
  plx,2004,2005

  """

const trees_of_2001 = """
  Old tree, attached in date order: costs 22
  please          1985 to 1990  10  fresh coinage
  └─ pls          1992 to 1998   6
     └─ plz       1994 to 1999   2
        └─ plzzz  2000 to 2004   4

  New tree, the cheapest: costs 22, which is the same
  please          1985 to 1990  10  fresh coinage
  └─ pls          1992 to 1998   6
     └─ plz       1994 to 1999   2
        └─ plzzz  2000 to 2004   4

  """

const empty_trees = """
  Old tree, attached in date order: costs 0

  New tree, the cheapest: costs 0, which is the same

  """

fn run_as_of(date: Str, list: Str = longer_please, rows: Str? = none) -> CommandResult {
  write_file("list.csv", list)
  found = rows else return run_command("--as-of {date} list.csv")
  write_file("evidence.csv", "{evidence_header}{found}")
  run_command("--as-of {date} --evidence evidence.csv list.csv")
}

test "the trees are worked out afresh without the spellings that begin later" with scenarios {
  with_tool(() => {
    expect run_as_of("2001") == CommandResult { stdout: trees_of_2001 }
  })
}

test "a month includes its last day, and not the next" with scenarios {
  stdout = """
    Old tree, attached in date order: costs 9
    yeet      2014-01 to 2014-02     8  fresh coinage
    └─ yeeet  2014-02-28 to 2014-06  1

    New tree, the cheapest: costs 9, which is the same
    yeet      2014-01 to 2014-02     8  fresh coinage
    └─ yeeet  2014-02-28 to 2014-06  1

    """

  with_tool(() => {
    list = "{list_header}yeeeet,2014-03-01,2015\nyeet,2014-01,2014-02\nyeeet,2014-02-28,2014-06\n"
    expect run_command("--as-of 2014-02", input: list) == CommandResult { stdout }
  })
}

test "a date before every spelling gives what an empty list does" with scenarios {
  with_tool(() => {
    expect run_as_of("1984-12-31") == CommandResult { stdout: empty_trees }
    expect run_as_of("1984-12-31", rows: "plx,from,plz") == run_with_evidence(list_header, "")
  })
}

test "a bad date, or a second one, is a wrong option" with scenarios {
  with_tool(() => {
    expect run_as_of("2003-02-29")
      == wrong_option("--as-of has to be a date such as 2009, 2009-03 or 2009-03-14")
    expect run_command("--as-of 2001 --as-of 2001 words.csv")
      == wrong_option("--as-of was given twice")
  })
}

test "a bad row is refused even if its spelling is left out" with scenarios {
  with_tool(() => {
    expect run_as_of("2001", "{longer_please}plzkthx,2010,2008\n")
      == refusal(1, "line 9: earliest is after latest")
    expect run_as_of("2001", "{longer_please}pls,2010,2011\n")
      == refusal(1, "line 9: the spelling is already on an earlier line")
    expect run_as_of("2001", rows: "plz,from,pls\nplox,from,pliz\n")
      == refusal(1, "in the evidence: line 3: the parent isn't in the list")
    for rows in ["pls,from,plox", "plx,from,plox"] {
      expect run_as_of("2001", rows: rows)
        == refusal(1, "in the evidence: line 2: the parent is definitely later than the spelling")
    }
  })
}

test "evidence may name spellings that are left out" with scenarios {
  stdout = """
    Old tree, attached in date order: costs 29
    please          1985 to 1990     10  fresh coinage
    └─ pls          1992 to 1998      6
       ├─ plz       1994 to 1999      2
       │  ├─ plzzz  2000 to 2004      4
       │  └─ plzz   2002-06 to 2006   2
       └─ plx       2004 to 2005      5

    New tree, the cheapest: costs 27, which is 2 less
    please             1985 to 1990     10  fresh coinage
    └─ pls             1992 to 1998      6
       ├─ plz          1994 to 1999      2
       │  └─ plzz      2002-06 to 2006   2
       │     └─ plzzz  2000 to 2004      2
       └─ plx          2004 to 2005      5  * or from "plz"

    * An equally cheap tree has this link instead. Others may have to change with it.

    Evidence tree: costs 27, which is the same as the new tree
    please             1985 to 1990     10  fresh coinage
    └─ pls             1992 to 1998      6
       └─ plz          1994 to 1999      2
          ├─ plzz      2002-06 to 2006   2
          │  └─ plzzz  2000 to 2004      2
          └─ plx       2004 to 2005      5  (attested)

    Changed: "plx" is from "plz", not from "pls".

    """

  with_tool(() => {
    rows = "plox,from,plx\nplx,from,plz\nplzzz,not from,plox\nplox,not coined,\n"
    expect run_as_of("2005", rows: rows) == CommandResult { stdout }
  })
}

// Each of the `links` is a spelling, and a parent that's left out.
fn no_tree_as_of(date: Str, names: Str, links: [(Str, Str)] = []) -> CommandResult {
  var message =
    "as of {date}, no tree keeps the evidence: {names} can't be traced back to a fresh coinage"
  for (child, parent) in links {
    message += "; \"{child}\" is attested from \"{parent}\", which is left out"
  }

  refusal(1, message)
}

test "a spelling whose attested parent is left out needs another attested origin" with scenarios {
  stdout = """
    {trees_of_2001}
    Evidence tree: costs 27, which is 5 more than the new tree
    please     1985 to 1990  10  fresh coinage
    └─ pls     1992 to 1998   6
       └─ plz  1994 to 1999   2
    plzzz      2000 to 2004   9  fresh coinage (attested)

    Changed: "plzzz" is a fresh coinage, not from "plz".

    """

  with_tool(() => {
    expect run_as_of("2001", rows: "plzzz,from,plzz\nplzzz,coined,") == CommandResult { stdout }
    expect run_as_of("2001", rows: "plzzz,from,plzz")
      == no_tree_as_of("2001", `"plzzz"`, [("plzzz", "plzz")])
  })
}

test "a refusal gives the date, and each attested parent that it leaves out" with scenarios {
  rows = """
    plzzz,from,plx
    plzzz,from,plzz
    plzzz,from,PLZ
    plzzz,from,plzz
    plzzz,not from,PLZ
    plz,from,pls

    """

  with_tool(() => {
    expect run_as_of("2002-05", "{longer_please}PLZ,2003,2003\n", rows) == refusal(
      1,
      `as of 2002-05, no tree keeps the evidence: "plzzz" can't be traced back to a fresh coinage; `
        + `"plzzz" is attested from "plzz", which is left out; `
        + `"plzzz" is attested from "plx", which is left out`,
    )
  })
}

test "only the spellings that stay are traced, and only through each other" with scenarios {
  with_tool(() => {
    cycle = "plx,from,plzz\nplzz,from,plx"
    expect run_as_of("2001", rows: cycle) == run_as_of("2001", rows: "")
    expect run_as_of("2005", rows: cycle) == no_tree_as_of("2005", `"plzz", "plx"`)
    expect run_as_of("2001", words, "sooo,not coined,") == no_tree_as_of("2001", `"sooo"`)
  })
}

fn list_text(listed: [Spelling]) -> Text {
  list_header
    + listed
      .map(word => {
        (earliest, latest) = word.dates.cut_text(" to ")
        "{word.text},{earliest},{latest else earliest}\n"
      })
      .join("")
}

// The evidence as a researcher would write it for just the `kept` spellings.
fn trimmed_rows(found: [Finding], listed: [Spelling], kept: [Spelling]) -> Text {
  usable = found.filter(row => not (row.origin is :parent(parent) and not kept.has(listed[parent])))

  var text = ""
  for row in found {
    word = listed[row.spelling]
    if not kept.has(word) { continue }

    start = if row.is_attested { "{word.text}," } else { "{word.text},not " }
    has_source = usable.any(other => other.is_attested and other.spelling == row.spelling)
    if usable.has(row) {
      text += match row.origin {
        :coinage => "{start}coined,\n"
        :parent(parent) => "{start}from,{listed[parent].text}\n"
      }
    } else if row.is_attested and not has_source {
      text += "{start}coined,\n{start}not coined,\n"  // Together these leave it no origin.
    }
  }

  text
}

// The attested links from a parent that's left out to one of the `named` spellings, unless they're
// ruled out too.
fn cut_links(
  found: [Finding],
  listed: [Spelling],
  kept: [Spelling],
  named: [Spelling],
) -> List<(Str, Str)> {
  var links = List<(Str, Str)>()
  for spelling, child in listed {
    for position, parent in listed {
      row = Finding { spelling, origin: :parent(position), is_attested: true }
      stands = found.has(row) and not found.has(Finding { ..row, is_attested: false })
      if stands and named.has(child) and not kept.has(parent) {
        links.push((child.text, parent.text))
      }
    }
  }

  links
}

test "a date gives what trimmed copies of the two files would, and explains a refusal"
    with scenarios {
  var refused = 0, explained = 0
  for seed in 0..300 {
    listed = random_spellings(u64(seed), seed % 11)
    found = random_findings(u64(seed), listed)
    year = 1999 + seed % 6
    kept = listed.filter(word => word.first_seen.earliest.year <= year)
    with OldModule = RandomModule { seed: u64(seed) } {
      with_tool(() => {
        expect run_as_of("{year}", list_text(listed)) == run_command("", input: list_text(kept))

        outcome = run_as_of("{year}", list_text(listed), trimmed_rows(found, listed, listed))
        copied = run_with_evidence(list_text(kept), trimmed_rows(found, listed, kept))
        if copied.exit_code == 0 {
          expect outcome == copied
          return
        }

        named = kept.filter(word => copied.stderr.contains("\"{word.text}\""))
        names = named.map(word => "\"{word.text}\"").join(", ")
        links = cut_links(found, listed, kept, named)
        expect copied == no_tree(names)
        expect outcome == no_tree_as_of("{year}", names, links)
        refused += 1
        if not links.is_empty() { explained += 1 }
      })
    }
  }

  expect 30 < refused < 150
  expect 10 < explained < refused
}

fn joined(place: Str) -> CommandResult {
  advice = "if it's a ditto mark, write out what it stands for"
  refusal(1, "{place}: a quote joins lines that look like separate rows ({advice})")
}

test "rows that ditto marks would join are refused" with scenarios {
  list = """
    spelling,source,earliest,latest
    please,forum,1985,1990
    pls,",1992,1998
    plz,",1994,1999

    """

  evidence = """
    spelling,finding,parent,source
    plx,from,plz,forum
    plox,from,plz,"
    plzzz,not from,plzz,"

    """

  with_tool(() => {
    expect run_command("", input: list) == joined("line 3")

    write_file("evidence.csv", evidence)
    expect run_command("--evidence evidence.csv", input: longer_please)
      == joined("in the evidence: line 3")
  })
}

const trees_of_1999 = """
  Old tree, attached in date order: costs 18
  please     1985 to 1990  10  fresh coinage
  └─ pls     1992 to 1998   6
     └─ plz  1994 to 1999   2

  New tree, the cheapest: costs 18, which is the same
  please     1985 to 1990  10  fresh coinage
  └─ pls     1992 to 1998   6
     └─ plz  1994 to 1999   2

  """

test "a note may run over several lines" with scenarios {
  list = """
    source,spelling,earliest,latest,note
    "forum,
    and chat",please,1985,1990,
    chat,pls,1992,1998,"seen twice
    in mail, news, chat, 1993, and later"
    ,plz,1994,1999,

    """

  evidence = """
    spelling,finding,parent,source
    plz,from,please,"a letter
    from, it seems, a student, 1995"

    """

  stdout = """
    {trees_of_1999}
    Evidence tree: costs 20, which is 2 more than the new tree
    please     1985 to 1990  10  fresh coinage
    └─ plz     1994 to 1999   8  (attested)
       └─ pls  1992 to 1998   2

    Changed: "pls" is from "plz", not from "please".
    Changed: "plz" is from "please", not from "pls".

    """

  with_tool(() => {
    write_file("evidence.csv", evidence)
    expect run_command("--evidence evidence.csv", input: list) == CommandResult { stdout }
  })
}

test "a spreadsheet's empty rows are skipped" with scenarios {
  stdout = """
    {trees_of_1999}
    Evidence tree: costs 19, which is 1 more than the new tree
    please  1985 to 1990  10  fresh coinage
    plz     1994 to 1999   7  fresh coinage
    └─ pls  1992 to 1998   2

    Changed: "pls" is from "plz", not from "please".
    Changed: "plz" is a fresh coinage, not from "pls".

    """

  with_tool(() => {
    list = ",,\n{list_header}please,1985,1990\n,,\npls,1992,1998\n  \nplz,1994,1999\n, ,,,\n"
    expect run_with_evidence(list, ",,\nplz,not from,pls\n\"\",\"\",\"\"\n")
      == CommandResult { stdout }
  })
}

test "empty rows count as lines, and a row with only a note isn't empty" with scenarios {
  with_tool(() => {
    list = "spelling,earliest,latest,note\nplease,1985,1990,\n,,,\n,,,\n,,,look this up\n"
    expect run_command("", input: list) == refusal(1, "line 5: the spelling is blank")

    write_file("evidence.csv", ",\nspelling,finding,parent,note\n,,,\n,,,look this up\n")
    expect run_command("--evidence evidence.csv words.csv")
      == refusal(1, "in the evidence: line 4: the spelling isn't in the list")
  })
}

test "direction marks aren't part of a spelling or a date" with scenarios {
  stdout = """
    Old tree, attached in date order: costs 12
    חחח      1998 to 2000  7  fresh coinage
    ├─ חחחח  2001 to 2003  2
    └─ חח    2002 to 2004  3

    New tree, the cheapest: costs 12, which is the same
    חחח      1998 to 2000  7  fresh coinage
    ├─ חחחח  2001 to 2003  2
    └─ חח    2002 to 2004  3

    Evidence tree: costs 15, which is 3 more than the new tree
    חחח       1998 to 2000  7  fresh coinage
    └─ חחחח   2001 to 2003  2
       └─ חח  2002 to 2004  6  (attested)

    Changed: "חח" is from "חחחח", not from "חחח".

    """

  list = """
    spelling,earliest,latest
    חחח\u{200f},1998,2000\u{200e}
    \u{202b}חחחח\u{202c},2001,2003
    חח \u{200f},2002,2004

    """

  with_tool(() => {
    expect run_with_evidence(list, "\u{2067}חח\u{2069},from,חחחח\n") == CommandResult { stdout }
  })
}

test "a direction mark doesn't make a different spelling" with scenarios {
  with_tool(() => {
    list = "{list_header}lol\u{200e},1990,2000\nlool,1995,2005\nlol,1991,1999\n"
    expect run_command("", input: list)
      == refusal(1, "line 4: the spelling is already on an earlier line")
  })
}
