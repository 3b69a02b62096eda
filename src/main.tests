// Runs the real main on a simulated machine. The tests of the plain command are here, and the
// main_*.tests files use the same helpers for the evidence, `--as-of` and the CSV rules.
import server/scenarios { CommandResult, run_command, start_command, write_file }
import ./helpers { evidence_header, list_header }
import ./old_module { OldModule }
import ./samples { two_words, two_words_trees }

pub fn with_tool(scene: fn()) {
  scenarios.run(main, autostart: false, files: [("words.csv", two_words)], scene)
}

// Runs the command on these files. The `evidence` is given without its header.
pub fn run_on(list: Str, evidence: Str? = none, as_of: Str? = none) -> CommandResult {
  var options = if as_of is some(date) { "--as-of {date} " } else { "" }
  write_file("list.csv", list)
  if evidence is some(rows) {
    write_file("evidence.csv", "{evidence_header}{rows}")
    options += "--evidence evidence.csv "
  }

  run_command("{options}list.csv")
}

pub fn refusal(exit_code: u8, message: Str) -> CommandResult {
  CommandResult { exit_code, stderr: "slang-trees: {message}\n" }
}

pub fn wrong_option(message: Str) -> CommandResult { refusal(2, "{message} (see --help)") }

// Each link that's `cut` is a spelling, and its attested parent that's left out.
pub fn no_tree(names: Str, as_of: Str? = none, cut: [(Str, Str)] = []) -> CommandResult {
  var message = if as_of is some(date) { "as of {date}, " } else { "" }
  message += "no tree keeps the evidence: {names} can't be traced back to a fresh coinage"
  for (child, parent) in cut {
    message += "; \"{child}\" is attested from \"{parent}\", which is left out"
  }

  refusal(1, message)
}

pub data BrokenModule {}

pub BrokenModule is OldModule {
  fn coinage_price(self, _word: Str) -> u32 { 1 }

  fn change_price(self, _parent: Str, _child: Str) -> u32 {
    fail glue.LibraryError { message: "no price" }
  }

  fn attach_in_date_order(self, _words: [Spelling]) -> List<Size?> { [none, none] }
}

test "spellings are read from a file or from standard input" with scenarios {
  with_tool(() => {
    expected = CommandResult { stdout: two_words_trees }
    expect run_command("words.csv") == expected
    expect run_command("", input: two_words) == expected
    expect run_command("-", input: two_words) == expected
  })
}

test "a link may have several alternatives" with scenarios {
  list = """
    spelling,earliest,latest
    bae,2011,2013
    bay,2012,2014
    bai,2012,2015

    """

  stdout = """
    Old tree, attached in date order: costs 12
    bae        2011 to 2013  7  fresh coinage
    └─ bay     2012 to 2014  3
       └─ bai  2012 to 2015  2

    New tree, the cheapest: costs 12, which is the same
    bae        2011 to 2013  7  fresh coinage * or from "bay", or from "bai"
    └─ bay     2012 to 2014  3  * or a fresh coinage, or from "bai"
       └─ bai  2012 to 2015  2  * or a fresh coinage, or from "bae"

    * An equally cheap tree has this link instead. Others may have to change with it.

    """

  with_tool(() => { expect run_on(list) == CommandResult { stdout } })
}

test "a parent may begin on its child's last day, but not a day later" with scenarios {
  list = """
    spelling,earliest,latest
    sooo,2000,2003-06-15
    so,2003-06-15,2009
    yaaas,2000,2003-06-15
    yas,2003-06-16,2009

    """

  stdout = """
    Old tree, attached in date order: costs 25
    sooo    2000 to 2003-06-15  8  fresh coinage
    └─ so   2003-06-15 to 2009  4
    yaaas   2000 to 2003-06-15  9  fresh coinage
    └─ yas  2003-06-16 to 2009  4

    New tree, the cheapest: costs 21, which is 4 less
    yaaas    2000 to 2003-06-15  9  fresh coinage
    └─ yas   2003-06-16 to 2009  4
    so       2003-06-15 to 2009  6  fresh coinage
    └─ sooo  2000 to 2003-06-15  2

    """

  with_tool(() => { expect run_on(list) == CommandResult { stdout } })
}

test "each spelling with an ancestor that's definitely later gets a caution" with scenarios {
  list = """
    spelling,earliest,latest
    nooooo,2000,2000
    no,2010,2010
    noo,2005,2010
    nooo,2000,2005
    noooo,2000,2000

    """

  stdout = """
    Old tree, attached in date order: costs 18
    nooooo          2000          10  fresh coinage
    └─ noooo        2000           2
       └─ nooo      2000 to 2005   2
          └─ noo    2005 to 2010   2
             └─ no  2010           2

    New tree, the cheapest: costs 10, which is 8 less
    no                  2010          6  fresh coinage
    └─ noo              2005 to 2010  1
       └─ nooo          2000 to 2005  1
          └─ noooo      2000          1
             └─ nooooo  2000          1

    Caution: "nooooo" descends from "noo", which is definitely later.
    Caution: "nooo" descends from "no", which is definitely later.
    Caution: "noooo" descends from "noo", which is definitely later.

    """

  with_tool(() => { expect run_on(list) == CommandResult { stdout } })
}

test "bad input is reported, and nothing is printed" with scenarios {
  with_tool(() => {
    expect run_command("x") == refusal(2, `"x": no such file or folder`)
    expect run_command("", input: "{list_header}so,2005,2003")
      == refusal(1, "line 2: earliest is after latest")
    expect run_command("", input: "so,2003,2005")
      == refusal(1, "the first line has to name the columns spelling, earliest and latest")

    write_file("latin1.csv", concat([list_header, "ol", [0xe9], ",2003,2005"]))
    expect run_command("latin1.csv") == refusal(1, "the input isn't UTF-8")
  })
}

test "an exception in the old module is reported" with scenarios, OldModule = BrokenModule {} {
  with_tool(() => {
    expect run_command("words.csv") == refusal(4, "the old module failed: no price")
  })
}

test "a reader that goes away ends the tool with 141" with scenarios {
  with_tool(() => {
    process = start_command("words.csv")
    process.close_output()
    expect process.wait_for_exit(1m) == 141
  })
}
