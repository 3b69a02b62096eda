import cli
import ./helpers { parse_list }

data Arguments { as_of: Cutoff }

Arguments is cli.Cli

fn cutoff(date: Str) -> Cutoff { cli.parse<Arguments>("test", ["--as-of={date}"]).as_of }

test "a date stands for its last day" {
  expect "{cutoff("2001").last_day}" == "2001-12-31"
  expect "{cutoff("2004-02").last_day}" == "2004-02-29"
  expect "{cutoff("2100-02").last_day}" == "2100-02-28"
  expect "{cutoff("0001-01-01").last_day}" == "0001-01-01"
  expect "{cutoff("9999").last_day}" == "9999-12-31"
}

test "a date is shown as it was given" {
  date = each("2001", "2001-12", "2001-12-31")
  expect "{cutoff(date)}" == date
}

test "anything but a year, a month or a day is refused" {
  date = each("", "0000", "01", "10000", "-2001", " 2001", "2001-2", "2001-13", "2003-02-29", "now")
  expect cutoff(date) fails cli.Error { .. }
}

// Those that stay, and those that are left out.
fn names(as_of: Cutoff?) -> (Text, Text) {
  rows = "d,2001-07,2002\nc,2001-06-30,9999\nb,2002,2002\na,2001,2001"
  family = Family.of(parse_list(rows), as_of)
  var left_out = ""
  for position, word in family.spellings {
    if family.is_left_out(position) { left_out += word.text }
  }

  (family.staying().map(word => word.text).join(""), left_out)
}

test "a spelling stays from the first day of its range, and the list's order is kept" {
  expect names(cutoff("2000")) == ("", "dcba")
  expect names(cutoff(each("2001-01-01", "2001-06-29"))) == ("a", "dcb")
  expect names(cutoff(each("2001-06-30", "2001-06"))) == ("ca", "db")
  expect names(cutoff(each("2001-07-01", "2001"))) == ("dca", "b")
  expect names(cutoff(each("2002-01-01", "9999"))) == ("dcba", "")
  expect names(none) == ("dcba", "")
}
