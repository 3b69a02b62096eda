// slang-trees [--evidence FILE] [--as-of DATE] [FILE]
//
// Reads a list of spellings, and prints the old module's tree of descent and the cheapest one.
// Given evidence, it also prints the cheapest tree that keeps it.
import cli
import glue
import io
import system
import ./comparison { Comparison }
import ./cutoff { Cutoff, Family }
import ./evidence { Evidence }
import ./findings { Finding }
import ./old_module { OldModule }
import ./refusal
import ./report
import ./revision
import ./spellings { Spelling }

// Finds the cheapest tree of descent among a slang word's spellings.
data Options {
  // CSV with the columns spelling, earliest and latest (default: standard input)
  file: cli.FileOrDash?,
  // CSV with the columns spelling, finding and parent, for a third tree to keep
  evidence: cli.File?,
  // leave out the spellings whose ranges begin after this year, month or day
  as_of: Cutoff?,
}

Options is cli.Cli {
  file as "FILE", evidence as "--evidence FILE", as_of as "--as-of DATE"
}

data Failure { exit_code: u8, message: Text }

// Reads standard input if there's no path.
fn read_source(path: Path?) -> Text {
  bytes = io.reader_or_stdin(path).read_all() catch e {
    fail Failure { exit_code: 2, message: "{e}" }
  }

  bytes.into_text() else fail Failure { exit_code: 1, message: "the input isn't UTF-8" }
}

fn read_spellings(file: cli.FileOrDash?) -> List<Spelling> {
  source = read_source(if file is some(named) { named.path() } else { none })
  spellings.parse(source) catch e { fail Failure { exit_code: 1, message: "{e}" } }
}

fn read_findings(file: cli.File, words: [Spelling]) -> List<Finding> {
  source = read_source(file.path()) catch e {
    fail Failure { ..e, message: "in the evidence: {e.message}" }
  }

  findings.parse(source, words) catch e {
    fail Failure { exit_code: 1, message: "in the evidence: {e}" }
  }
}

fn read_evidence(file: cli.File, family: Family) -> Evidence {
  rows = read_findings(file, family.spellings)
  evidence.accept(rows, family.staying()) catch refused {
    fail Failure { exit_code: 1, message: refusal.explain(refused, family) }
  }
}

fn run(options: Options) {
  // All that's printed is the report on the spellings that stay, and then that on any evidence.
  claim if succeeds {
    any comparison.compare(words) returned both {
      are_staying(words, options) and printed_reports(both, options.evidence)
    }
  }

  // Nothing is printed unless there are two trees that keep the rules, and any evidence is
  // accepted.
  claim comparison.compare returned _ or io.printed() == "".bytes
  claim if options.evidence is not none { evidence.accept returned _ or io.printed() == "".bytes }

  // The old module is asked nothing more for the evidence, and never hears of what's left out.
  claim never uses OldModule except [comparison.compare]
  claim comparison.compare.calls.size <= 1
  claim before comparison.compare(words) { cutoff.are_in_time(words, options.as_of) }

  // The evidence is read against the whole list, but only the spellings that stay need a tree.
  claim before read_findings(_, words) { is_whole_list(words, options) }
  claim before evidence.accept(_, words) { are_staying(words, options) }

  // With a second read, the claims above could each be about a different list.
  claim read_spellings.calls.size <= 1

  family = Family.of(read_spellings(options.file), options.as_of)

  // Pricing is slow, so any refusal of the evidence comes first.
  accepted = options.evidence.map(file => read_evidence(file, family))

  both = comparison.compare(family.staying()) catch e {
    reason = match e {
      glue.LibraryError(raised) => raised.message
      comparison.OldTreeError(wrong) => wrong.message
    }

    fail Failure { exit_code: 4, message: "the old module failed: {reason}" }
  }

  var text = report.render(both)
  if accepted is some(kept) { text += report.render_revision(revision.revise(both, kept)) }

  io.with_stdout(print => print(text)) catch e {
    fail Failure { exit_code: 3, message: "the output is incomplete: {e}" }
  }
}

fn main() -> u8 {
  options = cli.read<Options>("slang-trees", reject_repeats: true) catch e { return cli.report(e) }
  run(options) catch failure {
    return io.report(failure.exit_code, "slang-trees: {system.unquoted_line(failure.message)}")
  }

  0
}

// The terms of `run`'s claims. Each follows a value back through the calls that made it.

// These are the spellings of the list that was read, without those that are too late.
spec fn are_staying(words: [Spelling], options: Options) -> Bool {
  any read_spellings(file) returned listed {
    file == options.file and words == cutoff.trimmed(listed, options.as_of)
  }
}

// These are all the spellings of that list, and those that stay are numbered as in the trees.
spec fn is_whole_list(words: [Spelling], options: Options) -> Bool {
  any read_spellings(_) returned listed {
    is_permutation(words, listed) and words.starts_with(cutoff.trimmed(listed, options.as_of))
  }
}

// This is the evidence that was accepted for the rows that were read from the file.
spec fn is_evidence_in(kept: Evidence, file: cli.File) -> Bool {
  any read_findings(named, _) returned rows {
    any evidence.accept(offered, _) returned accepted {
      named == file and offered == rows and accepted == kept
    }
  }
}

// The output is the report on the two trees, which evidence doesn't change, and any on the third.
spec fn printed_reports(both: Comparison, evidence_file: cli.File?) -> Bool {
  any report.render(drawn) returned text {
    drawn == both and match evidence_file {
      some(file) => printed_with_revision(text, both, file)
      none => io.printed() == text.bytes
    }
  }
}

// The output is the `text`, and then the report on the evidence tree for the rows in the file.
spec fn printed_with_revision(text: Str, both: Comparison, file: cli.File) -> Bool {
  any revision.revise(base, kept) returned revised {
    any report.render_revision(drawn) returned more {
      base == both
        and is_evidence_in(kept, file)
        and drawn == revised
        and io.printed() == text.bytes + more.bytes
    }
  }
}
