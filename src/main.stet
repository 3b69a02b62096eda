// slang-trees [FILE]
import cli
import io
import system
import ./spellings { Spelling }

// Finds the cheapest tree of descent among a slang word's spellings.
data Options {
  // CSV with the columns spelling, earliest and latest (default: standard input)
  file: cli.FileOrDash?,
}

Options is cli.Cli { file as "FILE" }

data Failure { exit_code: u8, message: Text }

fn read_spellings(file: cli.FileOrDash?) -> List<Spelling> {
  path = if file is some(named) { named.path() } else { none }
  bytes = io.reader_or_stdin(path).read_all() catch e {
    fail Failure { exit_code: 2, message: "{e}" }
  }

  source = bytes.utf8() else fail Failure { exit_code: 1, message: "the input isn't UTF-8" }
  spellings.parse(source) catch e { fail Failure { exit_code: 1, message: "{e}" } }
}

fn run(options: Options) {
  output = read_spellings(options.file).map(word => "{word.text}  {word.dates}\n").join("")
  io.with_stdout(print => print(output)) catch e {
    fail Failure { exit_code: 3, message: "the output is incomplete: {e}" }
  }
}

fn main() -> u8 {
  options = cli.read<Options>("slang-trees") catch e { return cli.report(e) }
  run(options) catch failure {
    return io.report(failure.exit_code, "slang-trees: {system.unquoted_line(failure.message)}")
  }

  0
}
