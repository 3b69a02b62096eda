import ./helpers { parse_evidence, parse_list }
import ./sheets { BadRow }

fn words() -> List<Spelling> {
  parse_list("""
    so,2000,2003-06-15
    soo,2003-06-15,2005
    "o, l\u{e9}",2003-06-16,2005
    """)
}

fn parse_rows(rows: Str) -> List<Finding> { parse_evidence(rows, words()) }

test "each kind of finding is read, whatever its capitals" {
  expect parse_rows("soo,From,so\nso,NOT FROM,soo\nso,coined,\nsoo,not Coined,") == [
    Finding { spelling: 1, origin: :parent(0), is_attested: true },
    Finding { spelling: 0, origin: :parent(1), is_attested: false },
    Finding { spelling: 0, origin: :coinage, is_attested: true },
    Finding { spelling: 1, origin: :coinage, is_attested: false },
  ]
}

test "rows may repeat or disagree, and there may be none" {
  expect parse_rows("soo,from,so\nsoo,from,so\nsoo,not from,so").size == 3
  expect parse_rows("").is_empty()
}

test "spellings and blank parents are read by the list's rules" {
  expect parse_rows("\"o, le\u{301}\",from,so")[0].spelling == 2
  expect parse_rows("soo,from,\"o, le\u{301}\"")[0].origin == :parent(2)
  expect parse_rows("so,coined,{each(" ", "\u{200b}")}") == parse_rows("so,coined,")
}

fn refusal(rows: Str) -> BadRow? {
  _ = parse_rows(rows) catch BadRow(bad) { return bad }
  none
}

test "a bad row is refused" {
  cases: List<(Text, Problem)> = [
    ("SO,coined,", :unknown_spelling),
    ("so\u{200b},coined,", :unknown_spelling),
    (",not from,so", :unknown_spelling),
    ("soo,,so", :unknown_finding),
    ("soo,notfrom,so", :unknown_finding),
    ("soo,from,", :missing_parent),
    ("soo,not from,\u{200b}", :missing_parent),
    ("soo,coined,so", :needless_parent),
    ("soo,not coined,zo", :needless_parent),
    ("soo,from,SO", :unknown_parent),
    ("soo,not from,zo", :unknown_parent),
    ("soo,from,soo", :own_parent),
    ("soo,not from,soo", :own_parent),
  ]

  for (row, problem) in cases {
    expect refusal(row) == BadRow { line: 2, reason: problem.message }
  }
}

test "a parent that's later by one day can be ruled out, but not attested" {
  later = "\"o, l\u{e9}\""
  expect parse_rows("so,from,soo\nso,not from,{later}").size == 2
  expect parse_rows("so,not from,{later}\nso,from,{later}") fails BadRow {
    line: 3,
    reason: Problem.later_parent.message,
  }
}
