// Reads the researcher's evidence, in which each row attests a link or rules one out.
import unicode
import ./sheets
import ./spellings { Spelling }
import ./trees { Origin }

// A `from` or `coined` row attests the origin, and a `not from` or `not coined` row rules it out.
pub data Finding { spelling: Size, origin: Origin, is_attested: Bool }

table Kind        | written: Str | is_attested: Bool | has_parent: Bool {
  from_parent     | "from"       | true              | true
  not_from_parent | "not from"   | false             | true
  coined          | "coined"     | true              | false
  not_coined      | "not coined" | false             | false
}

pub table Problem  | message: Str {
  unknown_spelling | "the spelling isn't in the list"
  unknown_finding  | `the finding isn't "from", "not from", "coined" or "not coined"`
  missing_parent   | "the finding needs a parent, but the parent is blank"
  needless_parent  | "the finding is about a coinage, so the parent has to be blank"
  unknown_parent   | "the parent isn't in the list"
  own_parent       | "a spelling can't be its own parent"
  later_parent     | "the parent is definitely later than the spelling"
}

pub Problem is Shown {
  fn text(self) -> Text { @message }
}

// Reads CSV that has the columns spelling, finding and parent, and ignores any others.
pub fn parse(source: Str, spellings: [Spelling]) -> List<Finding> {
  claim never panics

  var positions = Map<Text, Size>(), findings = List<Finding>()
  for position, spelling in spellings { positions[spelling.text] = position }

  sheets.each_row(source, ["spelling", "finding", "parent"], looks_like_row, cells => {
    finding = parse_row(cells[0], cells[1], cells[2], positions)
    if attests_later_parent(finding, spellings) { fail Problem.later_parent }
    findings.push(finding)
  })

  findings
}

fn parse_kind(text: Str) -> Kind? {
  Kind.all.first_where(kind => text.equals_no_case_ascii(kind.written))
}

fn looks_like_row(pieces: [Str]) -> Bool { pieces is [_, kind, _] and parse_kind(kind) is not none }

fn parse_row(name: Str, finding: Str, parent_name: Str, positions: Map<Text, Size>) -> Finding {
  spelling = positions.get(unicode.nfc(name)) else fail Problem.unknown_spelling
  kind = parse_kind(finding) else fail Problem.unknown_finding
  if not kind.has_parent {
    if not sheets.is_blank(parent_name) { fail Problem.needless_parent }
    return Finding { spelling, origin: :coinage, is_attested: kind.is_attested }
  }

  if sheets.is_blank(parent_name) { fail Problem.missing_parent }
  parent = positions.get(unicode.nfc(parent_name)) else fail Problem.unknown_parent
  if parent == spelling { fail Problem.own_parent }
  Finding { spelling, origin: :parent(parent), is_attested: kind.is_attested }
}

fn attests_later_parent(finding: Finding, spellings: [Spelling]) -> Bool {
  finding.is_attested
    and finding.origin is :parent(parent)
    and spellings[parent].is_definitely_later_than(spellings[finding.spelling])
}
