// Runs the real main on a simulated machine. The tests of the plain command are here, and the
// main_*.tests files use the same helpers for the evidence, `--as-of` and the CSV rules.
import server/scenarios { CommandResult, run_command, start_command, write_file }
import ./helpers { evidence_header, list_header }
import ./old_module { OldModule }
import ./samples { two_words, two_words_trees }

pub fn with_tool(scene: fn()) {
  scenarios.run(main, autostart: false, files: [("words.csv", two_words)], scene)
}

// Runs the command on these files. The `evidence` is given without its header.
pub fn run_on(list: Str, evidence: Str? = none, as_of: Str? = none) -> CommandResult {
  var options = if as_of is some(date) { "--as-of {date} " } else { "" }
  write_file("list.csv", list)
  if evidence is some(rows) {
    write_file("evidence.csv", "{evidence_header}{rows}")
    options += "--evidence evidence.csv "
  }

  run_command("{options}list.csv")
}

pub fn refusal(exit_code: u8, message: Str) -> CommandResult {
  CommandResult { exit_code, stderr: "slang-trees: {message}\n" }
}

pub fn wrong_option(message: Str) -> CommandResult { refusal(2, "{message} (see --help)") }

// Each link that's `cut` is a spelling, and its attested parent that's left out.
pub fn no_tree(names: Str, as_of: Str? = none, cut: [(Str, Str)] = []) -> CommandResult {
  var message = if as_of is some(date) { "as of {date}, " } else { "" }
  message += "no tree keeps the evidence: {names} can't be traced back to a fresh coinage"
  for (child, parent) in cut {
    message += "; \"{child}\" is attested from \"{parent}\", which is left out"
  }

  refusal(1, message)
}

pub data BrokenModule {}

pub BrokenModule is OldModule {
  fn coinage_price(self, _word: Str) -> u32 { 1 }

  fn change_price(self, _parent: Str, _child: Str) -> u32 {
    fail glue.LibraryError { message: "no price" }
  }

  fn attach_in_date_order(self, _words: [Spelling]) -> List<Size?> { [none, none] }
}

test "spellings are read from a file or from standard input" with scenarios {
  with_tool(() => {
    expected = CommandResult { stdout: two_words_trees }
    expect run_command("words.csv") == expected
    expect run_command("", input: two_words) == expected
    expect run_command("-", input: two_words) == expected
  })
}

test "bad input is reported, and nothing is printed" with scenarios {
  with_tool(() => {
    expect run_command("x") == refusal(2, `"x": no such file or folder`)
    expect run_command("", input: "{list_header}so,2005,2003")
      == refusal(1, "line 2: earliest is after latest")
    expect run_command("", input: "so,2003,2005")
      == refusal(1, "the first line has to name the columns spelling, earliest and latest")

    write_file("latin1.csv", concat([list_header, "ol", [0xe9], ",2003,2005"]))
    expect run_command("latin1.csv") == refusal(1, "the input isn't UTF-8")
  })
}

test "an exception in the old module is reported" with scenarios, OldModule = BrokenModule {} {
  with_tool(() => {
    expect run_command("words.csv") == refusal(4, "the old module failed: no price")
  })
}

test "a reader that goes away ends the tool with 141" with scenarios {
  with_tool(() => {
    process = start_command("words.csv")
    process.close_output()
    expect process.wait_for_exit(1m) == 141
  })
}
