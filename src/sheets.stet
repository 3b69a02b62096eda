// The rules that all of the researcher's CSV files are read by.
import csv
import unicode
import ./dittos { JoinedRows }

pub data BadHeader { columns: List<Text> }

pub BadHeader is Shown {
  fn text(self) -> Text {
    last = @columns.size - 1
    "the first line has to name the columns {@columns[..last].join(", ")} and {@columns[last]}"
  }
}

// What one of the files' readers finds wrong with a row.
pub data BadRow { line: Size, reason: Text }

pub BadRow is Shown {
  fn text(self) -> Text { "line {@line}: {@reason}" }
}

// Passes on each row's cells in the `wanted` columns, and ignores any others. If `handle` fails, so
// does this, with a BadRow. `looks_like_row` judges one line of a row that has several, by its
// pieces in the same columns.
pub fn each_row<Problem: Shown>(
  source: Str,
  wanted: [Text],
  looks_like_row: fn([Str]) -> Bool,
  handle: fn([Str]) fails Problem,
) {
  text = cleaned(source)
  var rows = Rows.of(text)
  header = read_header(edit rows, wanted)

  // This begins at the header's row, since a ditto mark may be there too.
  var is_header = true
  loop {
    line = rows.line()
    is_joined =
      rows.has_several_lines() and dittos.joins_rows(rows.lines(), header.columns, looks_like_row)
    if is_joined { fail JoinedRows { line } }
    if not is_header {
      cells = header.wanted_cells(rows.cells(), line)
      handle(cells) catch problem { fail BadRow { line, reason: "{problem}" } }
    }

    if not rows.next() { return }
    is_header = false
  }
}

pub fn is_blank(cell: Str) -> Bool {
  cell.chars.all(char => char.is_space() or unicode.is_default_ignorable(char))
}

// Strict CSV with the same lines, but no direction marks and no spaces around a quoted cell.
fn cleaned(source: Str) -> Text {
  // The marks go first, since one may be anywhere, even between a comma and a quote.
  unmarked = unicode.split_where(source, is_direction_mark).join("")
  csv.repair(unmarked, ',', csv.Leniency { trim_around_quotes: true })
}

fn is_direction_mark(char: Char) -> Bool {
  char is '\u{61c}' | '\u{200e}' | '\u{200f}' | '\u{202a}'..='\u{202e}' | '\u{2066}'..='\u{2069}'
}

// `columns` are the places of the wanted ones, among `width` in all.
data Header { width: Size, columns: List<Size> }

fn read_header(edit rows: Rows, wanted: [Text]) -> Header {
  if not rows.next() { fail BadHeader { columns: wanted } }
  names = rows.cells().map(name => unicode.trim(name).lower_ascii())
  columns = wanted.map(name => {
    find_column(name, names, rows.line()) else fail BadHeader { columns: copy wanted }
  })

  Header { width: names.size, columns }
}

// Only this name has to be unique. csv.named_reader would ask that of the ignored columns too.
fn find_column(name: Str, names: [Text], line: Size) -> Size? {
  column = try names.find(name)
  if names[column + 1..].has(name) { fail csv.ParseError { line, kind: :duplicate_column } }
  column
}

fn Header.wanted_cells(self, cells: [Text], line: Size) -> List<Str> {
  if cells.size != @width { fail csv.ParseError { line, kind: :wrong_cell_count } }
  @columns.map(column => unicode.trim(cells[column]))
}

// Steps through a text's rows. One that can't be read still has lines, and fails only when its
// cells are asked for. So a ditto mark that runs on to a later quoted cell is blamed in place of
// that cell.
type Rows {
  reader: csv.Reader,
  mistake: csv.ParseError? = none,  // Why the current row can't be read.
  rest: Str,                        // The text that `lines` hasn't passed yet.
  lines_passed: Int = 0,
}

fn Rows.of(text: Str) -> Rows { Rows { reader: csv.reader(text, ','), rest: text } }

// Skips any rows whose cells are all blank, which is how a spreadsheet saves an empty one.
fn Rows.next(edit self) -> Bool {
  loop {
    has_row = @reader.next() catch e {
      @mistake = e
      return true
    }

    if not has_row { return false }
    if not @reader.row.all(cell => is_blank(cell)) { return true }
  }
}

fn Rows.cells(self) -> [Text] {
  if @mistake is some(mistake) { fail mistake }
  @reader.row
}

fn Rows.line(self) -> Size { @reader.line }

fn Rows.has_several_lines(self) -> Bool {
  if @mistake is some(mistake) { return mistake.line > @line() }
  @reader.row.any(cell => cell.has('\n'))
}

// A row that can't be read ends at its mistake.
fn Rows.last_line(self) -> Int {
  if @mistake is some(mistake) { return mistake.line }
  @line() + @reader.row.join(",").count("\n")
}

// The current row's lines as they're written. This only moves forward, so call it once for a row.
fn Rows.lines(edit self) -> List<Str> {
  var lines = List<Str>()
  last_line = @last_line()
  while @lines_passed < last_line {
    (line, rest) = @rest.cut('\n')
    @rest = rest else ""
    @lines_passed += 1
    if @lines_passed >= @line() { lines.push(line) }
  }

  lines
}
