// What the command prints for a spreadsheet's export, ditto marks, empty rows and direction marks.
// The rules themselves are tested in sheets.tests.
import server/scenarios { CommandResult, run_command, write_file }
import ./helpers { list_header }
import ./main { refusal, run_on, with_tool }
import ./samples { longer_please, trees_of_1999 }

fn joined(place: Str) -> CommandResult {
  advice = "if it's a ditto mark, write out what it stands for"
  refusal(1, "{place}: a quote joins lines that look like separate rows ({advice})")
}

test "a spreadsheet's export is drawn with its cells tidied" with scenarios {
  list = "\u{feff}Source, Latest,Earliest,Spelling\r\n"
    + "forum, 2005 ,2003,\" o, rly \"\r\n"
    + "chat,2004-02,2004-02,\"o, rle\u{301}\"\r\n"
    + ",2007-03-14,2006,orly\r\n"

  stdout = """
    Old tree, attached in date order: costs 21
    o, rl\u{e9}      2004-02             10  fresh coinage
    └─ o, rly   2003 to 2005         5
       └─ orly  2006 to 2007-03-14   6

    New tree, the cheapest: costs 21, which is the same
    o, rl\u{e9}      2004-02             10  fresh coinage * or from "o, rly"
    └─ o, rly   2003 to 2005         5  * or a fresh coinage
       └─ orly  2006 to 2007-03-14   6

    * An equally cheap tree has this link instead. Others may have to change with it.

    """

  with_tool(() => {
    expect run_command("-", input: list) == CommandResult { stdout }
  })
}

test "rows that ditto marks would join are refused" with scenarios {
  list = """
    spelling,source,earliest,latest
    please,forum,1985,1990
    pls,",1992,1998
    plz,",1994,1999

    """

  evidence = """
    spelling,finding,parent,source
    plx,from,plz,forum
    plox,from,plz,"
    plzzz,not from,plzz,"

    """

  with_tool(() => {
    expect run_command("", input: list) == joined("line 3")

    write_file("evidence.csv", evidence)
    expect run_command("--evidence evidence.csv", input: longer_please)
      == joined("in the evidence: line 3")
  })
}

test "a ditto mark that runs on to a quoted cell gets the blame" with scenarios {
  list = """
    spelling,earliest,latest,source
    please,1985,1990,forum
    pls,1992,1998,"
    plz,1994,1999,"a chat, 1995"

    """

  with_tool(() => { expect run_on(list) == joined("line 3") })
}

test "a note may run over several lines" with scenarios {
  list = """
    source,spelling,earliest,latest,note
    "forum,
    and chat",please,1985,1990,
    chat,pls,1992,1998,"seen twice
    in mail, news, chat, 1993, and later"
    ,plz,1994,1999,

    """

  evidence = """
    spelling,finding,parent,source
    plz,from,please,"a letter
    from, it seems, a student, 1995"

    """

  stdout = """
    {trees_of_1999}
    Evidence tree: costs 20, which is 2 more than the new tree
    please     1985 to 1990  10  fresh coinage
    └─ plz     1994 to 1999   8  (attested)
       └─ pls  1992 to 1998   2

    Changed: "pls" is from "plz", not from "please".
    Changed: "plz" is from "please", not from "pls".

    """

  with_tool(() => {
    write_file("evidence.csv", evidence)
    expect run_command("--evidence evidence.csv", input: list) == CommandResult { stdout }
  })
}

test "a spreadsheet's empty rows are skipped" with scenarios {
  stdout = """
    {trees_of_1999}
    Evidence tree: costs 19, which is 1 more than the new tree
    please  1985 to 1990  10  fresh coinage
    plz     1994 to 1999   7  fresh coinage
    └─ pls  1992 to 1998   2

    Changed: "pls" is from "plz", not from "please".
    Changed: "plz" is a fresh coinage, not from "pls".

    """

  with_tool(() => {
    list = ",,\n{list_header}please,1985,1990\n,,\npls,1992,1998\n  \nplz,1994,1999\n, ,,,\n"
    expect run_on(list, evidence: ",,\nplz,not from,pls\n\"\",\"\",\"\"\n")
      == CommandResult { stdout }
  })
}

test "empty rows count as lines, and a row with only a note isn't empty" with scenarios {
  with_tool(() => {
    list = "spelling,earliest,latest,note\nplease,1985,1990,\n,,,\n,,,\n,,,look this up\n"
    expect run_command("", input: list) == refusal(1, "line 5: the spelling is blank")

    write_file("evidence.csv", ",\nspelling,finding,parent,note\n,,,\n,,,look this up\n")
    expect run_command("--evidence evidence.csv words.csv")
      == refusal(1, "in the evidence: line 4: the spelling isn't in the list")
  })
}

test "direction marks aren't part of a spelling or a date" with scenarios {
  stdout = """
    Old tree, attached in date order: costs 12
    חחח      1998 to 2000  7  fresh coinage
    ├─ חחחח  2001 to 2003  2
    └─ חח    2002 to 2004  3

    New tree, the cheapest: costs 12, which is the same
    חחח      1998 to 2000  7  fresh coinage
    ├─ חחחח  2001 to 2003  2
    └─ חח    2002 to 2004  3

    Evidence tree: costs 15, which is 3 more than the new tree
    חחח       1998 to 2000  7  fresh coinage
    └─ חחחח   2001 to 2003  2
       └─ חח  2002 to 2004  6  (attested)

    Changed: "חח" is from "חחחח", not from "חחח".

    """

  list = """
    spelling,earliest,latest
    חחח\u{200f},1998,2000\u{200e}
    \u{202b}חחחח\u{202c},2001,2003
    חח \u{200f},2002,2004

    """

  with_tool(() => {
    expect run_on(list, evidence: "\u{2067}חח\u{2069},from,חחחח\n") == CommandResult { stdout }
  })
}

test "a direction mark doesn't make a different spelling" with scenarios {
  with_tool(() => {
    list = "{list_header}lol\u{200e},1990,2000\nlool,1995,2005\nlol,1991,1999\n"
    expect run_command("", input: list)
      == refusal(1, "line 4: the spelling is already on an earlier line")
  })
}
