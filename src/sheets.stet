// The rules that all of the researcher's CSV files are read by.
import csv
import unicode

pub data BadHeader { columns: List<Text> }

pub BadHeader is Shown {
  fn text(self) -> Text {
    last = @columns.size - 1
    "the first line has to name the columns {@columns[..last].join(", ")} and {@columns[last]}"
  }
}

// Passes on each row's line, and its cells in the `wanted` columns. Any others are ignored.
pub fn each_row<E>(source: Str, wanted: [Text], handle: fn(Size, [Str]) fails E) {
  strict = csv.repair(source, ',', csv.Leniency { trim_around_quotes: true })
  var reader = csv.reader(strict, ',')
  if not reader.next() { fail BadHeader { columns: wanted } }
  names = reader.row.map(name => unicode.trim(name).lower_ascii())
  columns = wanted.map(name => {
    find_column(name, names, reader.line) else fail BadHeader { columns: copy wanted }
  })

  while reader.next() {
    line = reader.line
    if reader.row.size != names.size { fail csv.ParseError { line, kind: :wrong_cell_count } }
    handle(line, columns.map(column => unicode.trim(reader.row[column])))
  }
}

// Only this name has to be unique. csv.named_reader would ask that of the ignored columns too.
fn find_column(name: Str, names: [Text], line: Size) -> Size? {
  column = try names.find(name)
  if names[column + 1..].has(name) { fail csv.ParseError { line, kind: :duplicate_column } }
  column
}

pub fn is_blank(cell: Str) -> Bool {
  cell.char_list().all(char => char.is_space() or unicode.is_default_ignorable(char))
}
