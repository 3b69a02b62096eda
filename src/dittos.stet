// The rule about ditto marks. To CSV, two of them are the ends of one quoted cell, which swallows
// the rows between them.
import unicode

pub data JoinedRows { line: Size }

pub JoinedRows is Shown {
  fn text(self) -> Text {
    advice = "if it's a ditto mark, write out what it stands for"
    "line {@line}: a quote joins lines that look like separate rows ({advice})"
  }
}

// Whether two or more of a row's `lines` look like rows, by their pieces in these `columns`.
pub fn joins_rows(lines: [Str], columns: [Size], looks_like_row: fn([Str]) -> Bool) -> Bool {
  lines.count(line => looks_like_row(pieces(line, columns))) >= 2
}

// What the line would have in these columns if quotes meant nothing. A short line has blanks.
fn pieces(line: Str, columns: [Size]) -> List<Str> {
  all = line.split(',').list()
  columns.map(column => {
    unicode.trim_where(all.get(column) else "", char => char.is_space() or char == '"')
  })
}
