// slang-trees [FILE]
//
// Reads a list of spellings, and prints the old module's tree of descent and the cheapest one.
import cli
import glue
import io
import system
import ./comparison
import ./report
import ./spellings { Spelling }

// Finds the cheapest tree of descent among a slang word's spellings.
data Options {
  // CSV with the columns spelling, earliest and latest (default: standard input)
  file: cli.FileOrDash?,
}

Options is cli.Cli { file as "FILE" }

data Failure { exit_code: u8, message: Text }

fn read_spellings(file: cli.FileOrDash?) -> List<Spelling> {
  path = if file is some(named) { named.path() } else { none }
  bytes = io.reader_or_stdin(path).read_all() catch e {
    fail Failure { exit_code: 2, message: "{e}" }
  }

  source = bytes.utf8() else fail Failure { exit_code: 1, message: "the input isn't UTF-8" }
  spellings.parse(source) catch e { fail Failure { exit_code: 1, message: "{e}" } }
}

fn run(options: Options) {
  // All that's printed is the report on the comparison of the spellings that were read.
  claim if succeeds {
    any read_spellings(file) returned words {
      file == options.file and any comparison.compare(compared) returned both {
        compared == words and any report.render(drawn) returned text {
          drawn == both and io.printed() == text.bytes
        }
      }
    }
  }

  // Nothing is printed unless there are two trees that keep the rules.
  claim comparison.compare returned _ or io.printed() == "".bytes

  words = read_spellings(options.file)
  both = comparison.compare(words) catch e {
    reason = match e {
      glue.LibraryError(raised) => raised.message
      comparison.OldTreeError(wrong) => wrong.message
    }

    fail Failure { exit_code: 4, message: "the old module failed: {reason}" }
  }

  io.with_stdout(print => print(report.render(both))) catch e {
    fail Failure { exit_code: 3, message: "the output is incomplete: {e}" }
  }
}

fn main() -> u8 {
  options = cli.read<Options>("slang-trees") catch e { return cli.report(e) }
  run(options) catch failure {
    return io.report(failure.exit_code, "slang-trees: {system.unquoted_line(failure.message)}")
  }

  0
}
