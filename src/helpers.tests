// Shorthands that the tests share. Those that take rows put them under the file's usual header.
import random
import ./comparison { Comparison }
import ./evidence { Evidence }
import ./findings { Finding }
import ./revision { Revision }
import ./spellings { Spelling }

pub const list_header = "spelling,earliest,latest\n"
pub const evidence_header = "spelling,finding,parent\n"

pub fn parse_list(rows: Str) -> List<Spelling> { spellings.parse("{list_header}{rows}") }

pub fn parse_evidence(rows: Str, words: [Spelling]) -> List<Finding> {
  findings.parse("{evidence_header}{rows}", words)
}

pub fn compare_rows(rows: Str) -> Comparison { comparison.compare(parse_list(rows)) }

pub fn revise_rows(list_rows: Str, evidence_rows: Str) -> Revision {
  both = compare_rows(list_rows)
  revision.revise(both, Evidence.of(parse_evidence(evidence_rows, both.spellings)))
}

pub fn pick(edit rng: random.Rng, choices: [Str]) -> Text { choices[rng.below(choices.size)] }
