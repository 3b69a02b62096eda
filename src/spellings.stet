// Reads the researcher's list of spellings, each with a range for its first appearance.
import time { Date, YearMonth }
import unicode
import ./sheets

// A range of days, which includes both of its ends.
pub data Period { earliest: Date, latest: Date } where earliest <= latest

pub data Spelling {
  text: Text,
  first_seen: Period,
  dates: Text,  // The range as the researcher wrote it, such as "2003 to 2005-06".
}

// The rule about dates: a spelling can't be the parent of one that it's definitely later than.
pub fn Spelling.is_definitely_later_than(self, other: Spelling) -> Bool {
  claim result == is_definitely_later(self, other)

  @first_seen.earliest > other.first_seen.latest
}

// The claims' own statement of that rule: the other's range has ended before this one's begins.
// It doesn't call the method, so that a slip in either is caught.
pub spec fn is_definitely_later(one: Spelling, other: Spelling) -> Bool {
  other.first_seen.latest < one.first_seen.earliest
}

pub table Problem | message: Str {
  blank           | "the spelling is blank"
  unprintable     | "the spelling has a control character"
  repeated        | "the spelling is already on an earlier line"
  bad_earliest    | "earliest isn't a date such as 2009, 2009-03 or 2009-03-14"
  bad_latest      | "latest isn't a date such as 2009, 2009-03 or 2009-03-14"
  backward        | "earliest is after latest"
}

pub Problem is Shown {
  fn text(self) -> Text { @message }
}

// Reads a year, a month or a day as the days that it covers.
pub fn parse_period(text: Str) -> Period? {
  if text.starts_with("0000") { return none }  // Python's dates have no year 0.
  if Date.parse(text) is some(day) { return Period { earliest: day, latest: day } }
  if YearMonth.parse(text) is some(month) {
    return Period { earliest: month.first_day(), latest: month.last_day() }
  }

  Period { earliest: try Date.parse("{text}-01-01"), latest: try Date.parse("{text}-12-31") }
}

fn parse_row(text: Str, earliest: Str, latest: Str) -> Spelling {
  if sheets.is_blank(text) { fail Problem.blank }
  if text.char_list().any(char => char.is_unsafe_to_print()) { fail Problem.unprintable }
  start = parse_period(earliest) else fail Problem.bad_earliest
  end = parse_period(latest) else fail Problem.bad_latest
  if start.earliest > end.latest { fail Problem.backward }

  Spelling {
    text: unicode.nfc(text),  // The two ways to encode an accent aren't different spellings.
    first_seen: Period { earliest: start.earliest, latest: end.latest },
    dates: if earliest == latest { "{earliest}" } else { "{earliest} to {latest}" },
  }
}

fn looks_like_row(pieces: [Str]) -> Bool {
  pieces is [_, earliest, latest]
    and parse_period(earliest) is not none
    and parse_period(latest) is not none
}

spec fn are_distinct(spellings: [Spelling]) -> Bool {
  every later in 0..spellings.size {
    every earlier in 0..later { spellings[earlier].text != spellings[later].text }
  }
}

// Reads CSV that has the columns spelling, earliest and latest, and ignores any others.
pub fn parse(source: Str) -> List<Spelling> {
  // No spelling is listed twice, which would give it two parents.
  claim if succeeds { are_distinct(result) }
  claim never panics

  var spellings = List<Spelling>(), seen = Set<Text>()
  sheets.each_row(source, ["spelling", "earliest", "latest"], looks_like_row, cells => {
    invariant are_distinct(spellings) and every listed in spellings { seen.has(listed.text) }

    spelling = parse_row(cells[0], cells[1], cells[2])
    if seen.has(spelling.text) { fail Problem.repeated }
    seen.add(spelling.text)
    spellings.push(spelling)
  })

  spellings
}
