// Reads the researcher's list of spellings, each with a range for its first appearance.
import csv
import time { Date, YearMonth }
import unicode

// A range of days, which includes both of its ends.
pub data Period { earliest: Date, latest: Date } where earliest <= latest

pub data Spelling {
  text: Text,
  first_seen: Period,
  dates: Text,  // The range as the researcher wrote it, such as "2003 to 2005-06".
}

pub table Problem | message: Str {
  blank           | "the spelling is blank"
  unprintable     | "the spelling has a control character"
  repeated        | "the spelling is already on an earlier line"
  bad_earliest    | "earliest isn't a date such as 2009, 2009-03 or 2009-03-14"
  bad_latest      | "latest isn't a date such as 2009, 2009-03 or 2009-03-14"
  backward        | "earliest is after latest"
}

pub data BadRow { line: Int, problem: Problem }

pub BadRow is Shown {
  fn text(self) -> Text { "line {@line}: {@problem.message}" }
}

pub data BadHeader {}

pub BadHeader is Shown {
  fn text(self) -> Text {
    "the first line has to name the columns spelling, earliest and latest"
  }
}

// Reads a year, a month or a day as the days that it covers.
fn parse_period(text: Str) -> Period? {
  if text.starts_with("0000") { return none }  // Python's dates have no year 0.
  if Date.parse(text) is some(day) { return Period { earliest: day, latest: day } }
  if YearMonth.parse(text) is some(month) {
    return Period { earliest: month.first_day(), latest: month.last_day() }
  }

  Period { earliest: try Date.parse("{text}-01-01"), latest: try Date.parse("{text}-12-31") }
}

fn parse_row(text: Str, earliest: Str, latest: Str) -> Spelling {
  chars = text.char_list()
  if chars.all(char => char.is_space() or unicode.is_default_ignorable(char)) { fail Problem.blank }
  if chars.any(char => char.is_unsafe_to_print()) { fail Problem.unprintable }
  start = parse_period(earliest) else fail Problem.bad_earliest
  end = parse_period(latest) else fail Problem.bad_latest
  if start.earliest > end.latest { fail Problem.backward }

  Spelling {
    text: unicode.nfc(text),  // The two ways to encode an accent aren't different spellings.
    first_seen: Period { earliest: start.earliest, latest: end.latest },
    dates: if earliest == latest { "{earliest}" } else { "{earliest} to {latest}" },
  }
}

spec fn are_distinct(spellings: [Spelling]) -> Bool {
  every later in 0..spellings.size {
    every earlier in 0..later { spellings[earlier].text != spellings[later].text }
  }
}

// Only this name has to be unique. csv.named_reader would ask that of the ignored columns too.
fn find_column(name: Str, names: [Text], line: Size) -> Size {
  column = names.find(name) else fail BadHeader {}
  if names[column + 1..].has(name) { fail csv.ParseError { line, kind: :duplicate_column } }
  column
}

// Reads CSV that has the columns spelling, earliest and latest, and ignores any others.
pub fn parse(source: Str) -> List<Spelling> {
  // No spelling is listed twice, which would give it two parents.
  claim if succeeds { are_distinct(result) }
  claim never panics

  strict = csv.repair(source, ',', csv.Leniency { trim_around_quotes: true })
  var reader = csv.reader(strict, ',')
  if not reader.next() { fail BadHeader {} }
  names = reader.row.map(name => unicode.trim(name).lower_ascii())
  columns = ["spelling", "earliest", "latest"].map(name => find_column(name, names, reader.line))

  var spellings = List<Spelling>(), seen = Set<Text>()
  while reader.next() {
    invariant are_distinct(spellings) and every listed in spellings { seen.has(listed.text) }

    line = reader.line
    if reader.row.size != names.size { fail csv.ParseError { line, kind: :wrong_cell_count } }
    cells = columns.map(column => unicode.trim(reader.row[column]))
    spelling = parse_row(cells[0], cells[1], cells[2]) catch problem {
      fail BadRow { line, problem }
    }

    if seen.has(spelling.text) { fail BadRow { line, problem: :repeated } }
    seen.add(spelling.text)
    spellings.push(spelling)
  }

  spellings
}
