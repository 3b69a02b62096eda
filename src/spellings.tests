import random
import ./helpers { parse_list, pick }
import ./sheets { BadRow }

fn days(row: Str) -> Text {
  period = parse_list(row)[0].first_seen
  "{period.earliest} {period.latest}"
}

test "a year or a month covers all of its days" {
  expect days("so,2003,2003") == "2003-01-01 2003-12-31"
  expect days("so,2003-02,2004-02") == "2003-02-01 2004-02-29"
  expect days("so,2003-06-15,2003") == "2003-06-15 2003-12-31"
  expect days("so,9999-12-31,9999-12-31") == "9999-12-31 9999-12-31"
}

test "a range runs from the first day of its earliest date to the last day of its latest" {
  dates = [
    ("0001", "0001-01-01", "0001-12-31"),
    ("2000", "2000-01-01", "2000-12-31"),
    ("2000-02", "2000-02-01", "2000-02-29"),
    ("2000-02-29", "2000-02-29", "2000-02-29"),
    ("2000-03-01", "2000-03-01", "2000-03-01"),
    ("2000-12", "2000-12-01", "2000-12-31"),
    ("2100-02", "2100-02-01", "2100-02-28"),
    ("9999", "9999-01-01", "9999-12-31"),
  ]

  for (earliest, first_day, _) in dates {
    for (latest, _, last_day) in dates {
      row = "so,{earliest},{latest}"
      if first_day <= last_day {
        expect days(row) == "{first_day} {last_day}"
      } else {
        expect days(row) fails BadRow { line: 2, reason: Problem.backward.message }
      }
    }
  }
}

test "a spelling is definitely later only if its range begins after the other's has ended" {
  words = parse_list("so,2000,2003-06-15\nsoo,2003-06-15,2009\nsooo,2003-06-16,2004")
  later = words.map(word => words.map(other => word.is_definitely_later_than(other)))
  expect later == [[false, false, false], [false, false, false], [true, false, false]]
}

test "a range is kept as it was written" {
  spellings = parse_list("so,2003,2003\nsoo,2003,2005-06")
  expect spellings.map(spelling => spelling.dates) == ["2003", "2003 to 2005-06"]
}

test "capitals make a different spelling, but an accent's encoding doesn't" {
  expect parse_list("lol,2003,2003\nLOL,2003,2003").size == 2
  expect parse_list("ol\u{e9},2003,2003\nole\u{301},2004,2004") fails BadRow {
    line: 3,
    reason: Problem.repeated.message,
  }
}

test "a bad row is refused" {
  expect parse_list(" ,2003,2004") fails BadRow { line: 2, reason: Problem.blank.message }
  expect parse_list("\"s\no\",2003,2004") fails BadRow {
    line: 2,
    reason: Problem.unprintable.message,
  }

  expect parse_list("so,2004,2003-12-31") fails BadRow { line: 2, reason: Problem.backward.message }
}

test "a spelling of nothing but invisible characters is blank" {
  text = each("\u{200b}", "\u{feff}", "\u{ad}", "\u{3164}", "\u{200d} \u{fe0f}")
  expect parse_list("{text},2003,2004") fails BadRow { line: 2, reason: Problem.blank.message }
}

test "a bad date is refused" {
  date = each("", "03", "0000", "0000-12-31", "-2003", "2003-13", "2003-02-29", "20030", "1990s")
  expect parse_list("so,{date},2004") fails BadRow { line: 2, reason: Problem.bad_earliest.message }
  expect parse_list("so,1980,{date}") fails BadRow { line: 2, reason: Problem.bad_latest.message }
}

// A list as a researcher might keep it, with the spellings that it stands for.
data Sheet { rows: List<List<Text>>, meant: List<Spelling> }

// A year, a month or a day as it's written, and the days that it covers.
fn random_date(edit rng: random.Rng) -> (Text, Period) {
  (year, february) = [("0001", 28), ("1900", 28), ("2000", 29), ("9999", 28)][rng.below(4)]
  index = rng.below(12)
  month = "{year}-{(index + 1).zero_pad(2)}"
  length = [31, february, 31, 30, 31, 30, 31, 31, 30, 31, 30, 31][index]
  day = "{month}-{rng.between(1, length).zero_pad(2)}"
  (written, first, last) = match rng.below(3) {
    0 => ("{year}", "{year}-01-01", "{year}-12-31")
    1 => (month, "{month}-01", "{month}-{length}")
    else => (day, day, day)
  }

  (written, Period { earliest: real_day(first), latest: real_day(last) })
}

fn real_day(text: Str) -> Date { Date.parse(text) else panic("the day exists") }

fn random_sheet(edit rng: random.Rng) -> Sheet {
  header: List<Text> = [
    pick(edit rng, ["spelling", "Spelling"]),
    pick(edit rng, ["earliest", "EARLIEST"]),
    pick(edit rng, ["latest", "Latest"]),
  ]

  var sheet = Sheet { rows: [header], meant: [] }
  words = [
    "so",
    "SO",
    "o, rly",
    `a, "b" ,c`,
    `"so"`,
    "#yolo",
    "1337",
    "olé",
    "spelling",
    "🤷\u{200d}♀",
  ]
  for text in rng.sample(words, rng.below(words.size + 1)) {
    (earliest, start) = random_date(edit rng)
    (latest, end) = random_date(edit rng)
    if start.earliest > end.latest { continue }
    sheet.rows.push([text, earliest, latest])
    sheet.meant.push(Spelling {
      text,
      first_seen: Period { earliest: start.earliest, latest: end.latest },
      dates: if earliest == latest { earliest } else { "{earliest} to {latest}" },
    })
  }

  for _ in 0..rng.below(4) {
    for edit row in sheet.rows {
      row.push(pick(edit rng, [
        "", "source", "Source", "latest source", "1999", "two,\n \"lines\"",
      ]))
    }
  }

  sheet
}

test "a list is read as it was meant, however it's laid out" {
  for seed in 0..2000 {
    var rng = random.new(u64(seed))
    sheet = random_sheet(edit rng)
    expect parse(sheets.random_csv(edit rng, sheet.rows)) == sheet.meant
  }
}
