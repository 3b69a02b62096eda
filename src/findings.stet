// Reads the researcher's evidence, in which each row attests a link or rules one out.
import unicode
import ./sheets
import ./spellings { Spelling }
import ./trees { Origin }

// A `from` or `coined` row attests the origin, and a `not from` or `not coined` row rules it out.
pub data Finding { spelling: Size, origin: Origin, is_attested: Bool }

pub table Problem  | message: Str {
  unknown_spelling | "the spelling isn't in the list"
  unknown_finding  | `the finding isn't "from", "not from", "coined" or "not coined"`
  missing_parent   | "the finding needs a parent, but the parent is blank"
  needless_parent  | "the finding is about a coinage, so the parent has to be blank"
  unknown_parent   | "the parent isn't in the list"
  own_parent       | "a spelling can't be its own parent"
  later_parent     | "the parent is definitely later than the spelling"
}

pub data BadRow { line: Int, problem: Problem }

pub BadRow is Shown {
  fn text(self) -> Text { "line {@line}: {@problem.message}" }
}

// Reads CSV that has the columns spelling, finding and parent, and ignores any others.
pub fn parse(source: Str, spellings: [Spelling]) -> List<Finding> {
  claim never panics

  var positions = Map<Text, Size>(), findings = List<Finding>()
  for position, spelling in spellings { positions[spelling.text] = position }

  sheets.each_row(source, ["spelling", "finding", "parent"], looks_like_row, (line, cells) => {
    finding = parse_row(cells[0], cells[1], cells[2], positions) catch problem {
      fail BadRow { line, problem }
    }

    if attests_later_parent(finding, spellings) { fail BadRow { line, problem: :later_parent } }
    findings.push(finding)
  })

  findings
}

// Whether the finding attests an origin, and whether that origin is a parent.
fn parse_kind(kind: Str) -> (Bool, Bool)? {
  match kind.lower_ascii() {
    "from" => (true, true)
    "not from" => (false, true)
    "coined" => (true, false)
    "not coined" => (false, false)
    else => none
  }
}

fn looks_like_row(pieces: [Str]) -> Bool { pieces is [_, kind, _] and parse_kind(kind) is not none }

fn parse_row(name: Str, kind: Str, parent_name: Str, positions: Map<Text, Size>) -> Finding {
  spelling = positions.get(unicode.nfc(name)) else fail Problem.unknown_spelling
  (is_attested, has_parent) = parse_kind(kind) else fail Problem.unknown_finding
  if not has_parent {
    if not sheets.is_blank(parent_name) { fail Problem.needless_parent }
    return Finding { spelling, origin: :coinage, is_attested }
  }

  if sheets.is_blank(parent_name) { fail Problem.missing_parent }
  parent = positions.get(unicode.nfc(parent_name)) else fail Problem.unknown_parent
  if parent == spelling { fail Problem.own_parent }
  Finding { spelling, origin: :parent(parent), is_attested }
}

fn attests_later_parent(finding: Finding, spellings: [Spelling]) -> Bool {
  finding.is_attested
    and finding.origin is :parent(parent)
    and spellings[parent].first_seen.earliest > spellings[finding.spelling].first_seen.latest
}
