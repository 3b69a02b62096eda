// These tests run the real main on a simulated machine.
import server/scenarios { CommandResult, run_command, start_command, write_file }
import ./old_module { OldModule }

const header = "spelling,earliest,latest\n"
const words = "{header}sooo,2000,2004\nso,2002,2006\n"

const both_trees = """
  Old tree, attached in date order: costs 12
  sooo   2000 to 2004  8  fresh coinage
  └─ so  2002 to 2006  4

  New tree, the cheapest: costs 8, which is 4 less
  so       2002 to 2006  6  fresh coinage
  └─ sooo  2000 to 2004  2

  """

fn with_tool(scene: fn()) {
  scenarios.run(main, autostart: false, files: [("words.csv", words)], scene)
}

fn refusal(exit_code: u8, message: Str) -> CommandResult {
  CommandResult { exit_code, stderr: "slang-trees: {message}\n" }
}

test "spellings are read from a file or from standard input" with scenarios {
  with_tool(() => {
    expected = CommandResult { stdout: both_trees }
    expect run_command("words.csv") == expected
    expect run_command("", input: words) == expected
    expect run_command("-", input: words) == expected
  })
}

test "bad input is reported, and nothing is printed" with scenarios {
  with_tool(() => {
    expect run_command("x") == refusal(2, `"x": no such file or folder`)
    expect run_command("", input: "{header}so,2005,2003")
      == refusal(1, "line 2: earliest is after latest")
    expect run_command("", input: "so,2003,2005")
      == refusal(1, "the first line has to name the columns spelling, earliest and latest")

    write_file("latin1.csv", concat([header, "ol", [0xe9], ",2003,2005"]))
    expect run_command("latin1.csv") == refusal(1, "the input isn't UTF-8")
  })
}

shared type BrokenModule {}

BrokenModule is OldModule {
  fn coinage_price(self, _word: Str) -> u32 { 1 }

  fn change_price(self, _parent: Str, _child: Str) -> u32 {
    fail glue.LibraryError { message: "no price" }
  }

  fn attach_in_date_order(self, _words: [Spelling]) -> List<Size?> { [none, none] }
}

test "an exception in the old module is reported" with scenarios, OldModule = BrokenModule {} {
  with_tool(() => {
    expect run_command("words.csv") == refusal(4, "the old module failed: no price")
  })
}

test "a reader that goes away ends the tool with 141" with scenarios {
  with_tool(() => {
    process = start_command("words.csv")
    process.close_output()
    expect process.wait_for_exit(1m) == 141
  })
}
