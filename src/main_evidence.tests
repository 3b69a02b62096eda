// The command with `--evidence`.
import server/scenarios { CommandResult, run_command, write_file }
import ./helpers { evidence_header, list_header }
import ./main { BrokenModule, no_tree, refusal, run_on, with_tool, wrong_option }
import ./old_module { OldModule }
import ./samples { please, please_trees, two_words }

test "an attested link settles a tie" with scenarios {
  stdout = """
    {please_trees}
    Evidence tree: costs 27, which is the same as the new tree
    please            1985 to 1990  10  fresh coinage
    └─ pls            1992 to 1998   6
       └─ plz         1994 to 1999   2
          └─ plx      2004 to 2005   5  (attested)
             └─ plox  2006 to 2009   4

    Changed: "plx" is from "plz", not from "pls".

    """

  with_tool(() => {
    rows = "plx,from,plz\n"
    expect run_on(please, evidence: rows) == CommandResult { stdout }
  })
}

test "a coinage can be attested or ruled out, and so can a parent" with scenarios {
  stdout = """
    Old tree, attached in date order: costs 27
    yes         1900          7  fresh coinage
    ├─ yas      2009 to 2013  3
    │  ├─ yass  2010 to 2013  2
    │  └─ yaas  2012 to 2014  1
    └─ yeet     2014          6
    yeah        1901 to 1910  8  fresh coinage

    New tree, the cheapest: costs 27, which is the same
    yes         1900          7  fresh coinage
    ├─ yas      2009 to 2013  3
    │  ├─ yass  2010 to 2013  2
    │  └─ yaas  2012 to 2014  1
    └─ yeet     2014          6
    yeah        1901 to 1910  8  fresh coinage

    Evidence tree: costs 32, which is 5 more than the new tree
    yes            1900          7  fresh coinage
    ├─ yeah        1901 to 1910  9
    └─ yas         2009 to 2013  3
       └─ yaas     2012 to 2014  1
          └─ yass  2010 to 2013  4
    yeet           2014          8  fresh coinage (attested)

    Changed: "yeah" is from "yes", not a fresh coinage.
    Changed: "yass" is from "yaas", not from "yas".
    Changed: "yeet" is a fresh coinage, not from "yes".

    """

  with_tool(() => {
    list = """
      spelling,earliest,latest
      yes,1900,1900
      yeah,1901,1910
      yas,2009,2013
      yass,2010,2013
      yaas,2012,2014
      yeet,2014,2014

      """

    rows = "yeah,not coined,\nyeet,coined,\nyass,not from,yas\n"
    expect run_on(list, evidence: rows) == CommandResult { stdout }
  })
}

test "sources may disagree, and ruling a link out wins" with scenarios {
  stdout = """
    {please_trees}
    Evidence tree: costs 32, which is 5 more than the new tree
    please         1985 to 1990  10  fresh coinage
    └─ pls         1992 to 1998   6
       ├─ plz      1994 to 1999   2
       │  └─ plox  2006 to 2009   9  (attested)
       └─ plx      2004 to 2005   5  (attested) * or from "plz"

    * An equally cheap tree has this link instead. Others may have to change with it.

    Changed: "plox" is from "plz", not from "plx".

    """

  with_tool(() => {
    rows = "plx,from,pls\nplx,from,plz\nplox,from,plx\nplox,from,plz\nplox,not from,plx\n"
    expect run_on(please, evidence: rows) == CommandResult { stdout }
  })
}

test "evidence with no rows draws the new tree again" with scenarios {
  stdout = """
    Old tree, attached in date order: costs 12
    sooo      2001          8  fresh coinage
    └─ soo    2000 to 2012  2
       └─ so  2010          2

    New tree, the cheapest: costs 8, which is 4 less
    so          2010          6  fresh coinage
    └─ soo      2000 to 2012  1
       └─ sooo  2001          1

    Caution: "sooo" descends from "so", which is definitely later.

    Evidence tree: costs 8, which is the same as the new tree
    so          2010          6  fresh coinage
    └─ soo      2000 to 2012  1
       └─ sooo  2001          1

    Caution: "sooo" descends from "so", which is definitely later.

    """

  with_tool(() => {
    list = """
      spelling,earliest,latest
      so,2010,2010
      soo,2000,2012
      sooo,2001,2001

      """

    expect run_on(list, evidence: "") == CommandResult { stdout }
  })
}

test "the list may come from standard input when there's evidence" with scenarios {
  stdout = """
    Old tree, attached in date order: costs 9
    lol          1990 to 2000  7  fresh coinage
    └─ lool      1995 to 2005  1
       └─ loool  1998 to 2006  1

    New tree, the cheapest: costs 9, which is the same
    lol          1990 to 2000  7  fresh coinage
    └─ lool      1995 to 2005  1
       └─ loool  1998 to 2006  1

    Evidence tree: costs 11, which is 2 more than the new tree
    lol         1990 to 2000  7  fresh coinage
    └─ loool    1998 to 2006  2
       └─ lool  1995 to 2005  2  (attested)

    Changed: "lool" is from "loool", not from "lol".
    Changed: "loool" is from "lol", not from "lool".

    """

  with_tool(() => {
    write_file(
      "evidence.csv",
      "Parent,source,FINDING,Spelling\n loool ,\"a forum, 2004\",From,lool\nloool,a chat log,from,lool\n",
    )
    list = "spelling,earliest,latest\nlol,1990,2000\nlool,1995,2005\nloool,1998,2006\n"
    expect run_command("--evidence evidence.csv", input: list) == CommandResult { stdout }
  })
}

// Refusals

test "a second evidence file is refused" with scenarios {
  with_tool(() => {
    write_file("list.csv", please)
    write_file("a.csv", "{evidence_header}plx,from,plz\n")
    write_file("b.csv", "{evidence_header}plox,coined,\n")
    expected = wrong_option("--evidence was given twice")
    expect run_command("--evidence a.csv --evidence b.csv list.csv") == expected
    expect run_command("--evidence=a.csv list.csv --evidence a.csv") == expected
  })
}

test "a mistake in the list comes before one in the evidence" with scenarios {
  with_tool(() => {
    expect run_on("{list_header}so,2005,2003", evidence: "zo,coined,")
      == refusal(1, "line 2: earliest is after latest")
  })
}

test "a mistake in the list comes before an evidence file that's missing" with scenarios {
  with_tool(() => {
    write_file("list.csv", "{list_header}lol,1990,2000\nlool,1990s,2005\n")
    expect run_command("--evidence missing.csv list.csv")
      == refusal(1, "line 3: earliest isn't a date such as 2009, 2009-03 or 2009-03-14")
  })
}

test "a mistake in the evidence says that it's there" with scenarios {
  with_tool(() => {
    expect run_on(please, evidence: "plz,from,pls\npls,from,plox\n")
      == refusal(1, "in the evidence: line 3: the parent is definitely later than the spelling")
    expect run_on(please, evidence: "PLZ,not from,pls\n")
      == refusal(1, "in the evidence: line 2: the spelling isn't in the list")
    expect run_command("--evidence x words.csv")
      == refusal(2, `in the evidence: "x": no such file or folder`)
    expect run_command("--evidence words.csv words.csv") == refusal(
      1,
      "in the evidence: the first line has to name the columns spelling, finding and parent",
    )

    write_file("latin1.csv", concat([evidence_header, "ol", [0xe9], ",coined,"]))
    expect run_command("--evidence latin1.csv words.csv")
      == refusal(1, "in the evidence: the input isn't UTF-8")
  })
}

test "evidence that no tree keeps is refused, with the spellings that it cuts off" with scenarios {
  with_tool(() => {
    expect run_on(please, evidence: "pls,from,plz\nplz,from,pls\n") == no_tree(`"pls", "plz"`)
    expect run_on(please, evidence: "plox,from,please\nplease,not coined,")
      == no_tree(`"please", "plox"`)
  })
}

test "evidence is refused before anything is priced" with scenarios, OldModule = BrokenModule {} {
  with_tool(() => {
    expect run_on(two_words, evidence: "so,not coined,\nsooo,not coined,")
      == no_tree(`"sooo", "so"`)
    expect run_on(two_words, evidence: "so,coined,")
      == refusal(4, "the old module failed: no price")
  })
}
