fn parse_rows(rows: Str) -> List<Spelling> { parse("spelling,earliest,latest\n{rows}") }

fn days(row: Str) -> Text {
  period = parse_rows(row)[0].first_seen
  "{period.earliest} {period.latest}"
}

test "a year or a month covers all of its days" {
  expect days("so,2003,2003") == "2003-01-01 2003-12-31"
  expect days("so,2003-02,2004-02") == "2003-02-01 2004-02-29"
  expect days("so,2003-06-15,2003") == "2003-06-15 2003-12-31"
  expect days("so,9999-12-31,9999-12-31") == "9999-12-31 9999-12-31"
}

test "a range runs from the first day of its earliest date to the last day of its latest" {
  dates = [
    ("0001", "0001-01-01", "0001-12-31"),
    ("2000", "2000-01-01", "2000-12-31"),
    ("2000-02", "2000-02-01", "2000-02-29"),
    ("2000-02-29", "2000-02-29", "2000-02-29"),
    ("2000-03-01", "2000-03-01", "2000-03-01"),
    ("2000-12", "2000-12-01", "2000-12-31"),
    ("2100-02", "2100-02-01", "2100-02-28"),
    ("9999", "9999-01-01", "9999-12-31"),
  ]

  for (earliest, first_day, _) in dates {
    for (latest, _, last_day) in dates {
      row = "so,{earliest},{latest}"
      if first_day <= last_day {
        expect days(row) == "{first_day} {last_day}"
      } else {
        expect days(row) fails BadRow { line: 2, problem: :backward }
      }
    }
  }
}

test "a range is kept as it was written" {
  spellings = parse_rows("so,2003,2003\nsoo,2003,2005-06")
  expect spellings.map(spelling => spelling.dates) == ["2003", "2003 to 2005-06"]
}

test "a spreadsheet's export is read" {
  spellings =
    parse("\u{feff}Source, Latest,Earliest,Spelling\r\nforum, 2005 ,2003,\" o, rly \"\r\n\r\n")
  expect spellings == parse_rows(`"o, rly",2003,2005`)
}

test "capitals make a different spelling, but an accent's encoding doesn't" {
  expect parse_rows("lol,2003,2003\nLOL,2003,2003").size == 2
  expect parse_rows("ol\u{e9},2003,2003\nole\u{301},2004,2004") fails BadRow {
    line: 3,
    problem: :repeated,
  }
}

test "a bad row is refused" {
  expect parse_rows(" ,2003,2004") fails BadRow { line: 2, problem: :blank }
  expect parse_rows("\"s\no\",2003,2004") fails BadRow { line: 2, problem: :unprintable }
  expect parse_rows("so,2004,2003-12-31") fails BadRow { line: 2, problem: :backward }
  expect parse_rows("so,2004") fails csv.ParseError { line: 2, .. }
}

test "a bad date is refused" {
  date = each("", "03", "0000", "0000-12-31", "-2003", "2003-13", "2003-02-29", "20030", "1990s")
  expect parse_rows("so,{date},2004") fails BadRow { line: 2, problem: :bad_earliest }
  expect parse_rows("so,1980,{date}") fails BadRow { line: 2, problem: :bad_latest }
}

test "the header is required" {
  expect parse(each("", "so,2003,2004", "spelling,earliest\nso,2003")) fails BadHeader {}
}

test "columns that are ignored may share a name" {
  header = "spelling,earliest,source,latest,{each("source", "Source")}"
  expect parse("{header}\nso,2003,forum,2005,blog") == parse_rows("so,2003,2005")
}

test "a column that's needed may not be named twice" {
  header = "spelling,earliest,latest,{each("spelling", "Earliest", " latest")}"
  expect parse("{header}\nso,2003,2005,2004") fails csv.ParseError {
    line: 1,
    kind: :duplicate_column,
  }
}
