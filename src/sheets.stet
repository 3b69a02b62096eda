// The rules that all of the researcher's CSV files are read by.
import csv
import unicode

pub data BadHeader { columns: List<Text> }

pub BadHeader is Shown {
  fn text(self) -> Text {
    last = @columns.size - 1
    "the first line has to name the columns {@columns[..last].join(", ")} and {@columns[last]}"
  }
}

pub data JoinedRows { line: Size }

pub JoinedRows is Shown {
  fn text(self) -> Text {
    advice = "if it's a ditto mark, write out what it stands for"
    "line {@line}: a quote joins lines that look like separate rows ({advice})"
  }
}

// Passes on each row's line, and its cells in the `wanted` columns. Any others are ignored.
// `looks_like_row` judges one line of a row that has several, by its pieces in those columns.
pub fn each_row<E>(
  source: Str,
  wanted: [Text],
  looks_like_row: fn([Str]) -> Bool,
  handle: fn(Size, [Str]) fails E,
) {
  // The marks go first, since one may be anywhere, even between a comma and a quote.
  unmarked = unicode.split_where(source, is_direction_mark).join("")
  strict = csv.repair(unmarked, ',', csv.Leniency { trim_around_quotes: true })
  var reader = csv.reader(strict, ',')
  if not next_row(edit reader) { fail BadHeader { columns: wanted } }
  names = reader.row.map(name => unicode.trim(name).lower_ascii())
  columns = wanted.map(name => {
    find_column(name, names, reader.line) else fail BadHeader { columns: copy wanted }
  })

  if joins_rows(reader.row, columns, looks_like_row) { fail JoinedRows { line: reader.line } }
  while next_separate_row(edit reader, strict, columns, looks_like_row) {
    line = reader.line
    if reader.row.size != names.size { fail csv.ParseError { line, kind: :wrong_cell_count } }
    handle(line, columns.map(column => unicode.trim(reader.row[column])))
  }
}

fn is_direction_mark(char: Char) -> Bool {
  char is '\u{61c}' | '\u{200e}' | '\u{200f}' | '\u{202a}'..='\u{202e}' | '\u{2066}'..='\u{2069}'
}

// Skips any rows whose cells are all blank, which is how a spreadsheet saves an empty one.
fn next_row(edit reader: csv.Reader) -> Bool {
  while reader.next() {
    if not reader.row.all(cell => is_blank(cell)) { return true }
  }

  false
}

// Like `next_row`, but refuses a row that joins lines which look like separate ones.
fn next_separate_row(
  edit reader: csv.Reader,
  source: Str,
  columns: [Size],
  looks_like_row: fn([Str]) -> Bool,
) -> Bool {
  has_row = next_row(edit reader) catch e {
    // A ditto mark may run on to the next quoted cell, which would then get the blame.
    var so_far = List<Str>()
    for index, line in source.lines() {
      if reader.line <= index + 1 <= e.line { so_far.push(line) }
    }

    if has_two_rows(so_far, columns, looks_like_row) { fail JoinedRows { line: reader.line } }
    fail e
  }

  if has_row and joins_rows(reader.row, columns, looks_like_row) {
    fail JoinedRows { line: reader.line }
  }

  has_row
}

// To CSV, two ditto marks are the ends of one quoted cell, which swallows what's between them.
// Joining the cells gives back the row's lines, but for quotes and spaces that `pieces` ignores.
fn joins_rows(row: [Text], columns: [Size], looks_like_row: fn([Str]) -> Bool) -> Bool {
  row.any(cell => cell.has('\n'))
    and has_two_rows(row.join(",").split('\n').list(), columns, looks_like_row)
}

fn has_two_rows(lines: [Str], columns: [Size], looks_like_row: fn([Str]) -> Bool) -> Bool {
  lines.count(line => looks_like_row(pieces(line, columns))) >= 2
}

// What the line would have in these columns if quotes meant nothing. A short line has blanks.
fn pieces(line: Str, columns: [Size]) -> List<Str> {
  all = line.split(',').list()
  columns.map(column => {
    unicode.trim_where(all.get(column) else "", char => char.is_space() or char == '"')
  })
}

// Only this name has to be unique. csv.named_reader would ask that of the ignored columns too.
fn find_column(name: Str, names: [Text], line: Size) -> Size? {
  column = try names.find(name)
  if names[column + 1..].has(name) { fail csv.ParseError { line, kind: :duplicate_column } }
  column
}

pub fn is_blank(cell: Str) -> Bool {
  cell.chars.all(char => char.is_space() or unicode.is_default_ignorable(char))
}
