// slang-trees [--evidence FILE] [--as-of DATE] [FILE]
//
// Reads a list of spellings, and prints the old module's tree of descent and the cheapest one.
// Given evidence, it also prints the cheapest tree that keeps it.
import cli
import glue
import io
import system
import ./comparison { Comparison }
import ./cutoff { Cutoff, Family }
import ./evidence { Evidence }
import ./findings { Finding }
import ./old_module { OldModule }
import ./refusal
import ./report
import ./revision
import ./spellings { Spelling }
import ./trees { Tree }

// Finds the cheapest tree of descent among a slang word's spellings.
data Options {
  // CSV with the columns spelling, earliest and latest (default: standard input)
  file: cli.FileOrDash?,
  // CSV with the columns spelling, finding and parent, for a third tree to keep
  evidence: cli.File?,
  // leave out the spellings whose ranges begin after this year, month or day
  as_of: Cutoff?,
}

Options is cli.Cli {
  file as "FILE", evidence as "--evidence FILE", as_of as "--as-of DATE"
}

data Failure { exit_code: u8, message: Text }

// Reads standard input if there's no path.
fn read_source(path: Path?) -> Text {
  bytes = io.reader_or_stdin(path).read_all() catch e {
    fail Failure { exit_code: 2, message: "{e}" }
  }

  bytes.into_text() else fail Failure { exit_code: 1, message: "the input isn't UTF-8" }
}

fn read_spellings(file: cli.FileOrDash?) -> List<Spelling> {
  source = read_source(if file is some(named) { named.path() } else { none })
  spellings.parse(source) catch e { fail Failure { exit_code: 1, message: "{e}" } }
}

fn read_findings(file: cli.File, words: [Spelling]) -> List<Finding> {
  source = read_source(file.path()) catch e {
    fail Failure { ..e, message: "in the evidence: {e.message}" }
  }

  findings.parse(source, words) catch e {
    fail Failure { exit_code: 1, message: "in the evidence: {e}" }
  }
}

fn accept_evidence(rows: [Finding], family: Family) -> Evidence {
  claim if succeeds {
    result == Evidence.of(rows) and result.can_trace_all(family.staying())
  }

  // Good rows are refused only when no tree of the spellings that stay keeps them.
  claim every tree: Tree {
    if comparison.fits(tree, family.staying()) and Evidence.of(rows).is_kept_by(tree) { succeeds }
  }

  evidence.accept(rows, family.staying()) catch refused {
    fail Failure { exit_code: 1, message: refusal.explain(refused, family) }
  }
}

// This is the report on the evidence tree, for the rows that were read from the file.
spec fn is_evidence_report(text: Str, file: cli.File, both: Comparison) -> Bool {
  any read_findings(named, _) returned rows {
    named == file and any accept_evidence(offered, _) returned accepted {
      offered == rows and any revision.revise(base, kept) returned revised {
        base == both and kept == accepted and any report.render_revision(drawn) returned drawing {
          drawn == revised and drawing == text
        }
      }
    }
  }
}

fn run(options: Options) {
  // All that's printed is the report on the comparison of the spellings that were read and aren't
  // too late, which is the same with evidence as without, and then the report on any evidence.
  claim if succeeds {
    any read_spellings(file) returned listed {
      file == options.file and any comparison.compare(compared) returned both {
        compared == cutoff.trimmed(listed, options.as_of)
          and any report.render(drawn) returned text {
            drawn == both
              and if options.evidence is some(named) {
                any more: Text {
                  is_evidence_report(more, named, both) and io.printed() == text.bytes + more.bytes
                }
              } else {
                io.printed() == text.bytes
              }
          }
      }
    }
  }

  // Evidence asks nothing more of the old module.
  claim never uses OldModule except [comparison.compare]
  claim comparison.compare.calls.size <= 1

  // So the old module never hears of a spelling that's left out.
  claim before comparison.compare(words) {
    every word in words { not cutoff.is_too_late(word, options.as_of) }
  }

  // The evidence is read against the whole list, with the trees' spellings numbered as in the
  // trees.
  claim before read_findings(_, words) {
    any read_spellings(_) returned listed {
      is_permutation(words, listed) and words.starts_with(cutoff.trimmed(listed, options.as_of))
    }
  }

  claim read_spellings.calls.size <= 1

  // Whether a tree keeps the evidence is only asked of the spellings that stay.
  claim before accept_evidence(_, family) {
    any read_spellings(_) returned listed {
      family.staying() == cutoff.trimmed(listed, options.as_of)
    }
  }

  // Nothing is printed unless there are two trees that keep the rules.
  claim comparison.compare returned _ or io.printed() == "".bytes

  // Nor is anything printed if the evidence is refused.
  claim if options.evidence is not none { accept_evidence returned _ or io.printed() == "".bytes }

  family = Family.of(read_spellings(options.file), options.as_of)

  // Pricing is slow, so any refusal of the evidence comes first.
  accepted: Evidence? = if options.evidence is some(file) {
    accept_evidence(read_findings(file, family.spellings), family)
  } else {
    none
  }

  both = comparison.compare(family.staying()) catch e {
    reason = match e {
      glue.LibraryError(raised) => raised.message
      comparison.OldTreeError(wrong) => wrong.message
    }

    fail Failure { exit_code: 4, message: "the old module failed: {reason}" }
  }

  var text = report.render(both)
  if accepted is some(kept) { text += report.render_revision(revision.revise(both, kept)) }

  io.with_stdout(print => print(text)) catch e {
    fail Failure { exit_code: 3, message: "the output is incomplete: {e}" }
  }
}

fn main() -> u8 {
  options = cli.read<Options>("slang-trees", reject_repeats: true) catch e { return cli.report(e) }
  run(options) catch failure {
    return io.report(failure.exit_code, "slang-trees: {system.unquoted_line(failure.message)}")
  }

  0
}
