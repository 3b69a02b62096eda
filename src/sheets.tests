// These tests try the shared rules on both kinds of file, through their own readers.
import random
import ./dittos { JoinedRows }
import ./findings
import ./helpers { parse_evidence, parse_list, pick }
import ./spellings

type Kind = list | evidence

// What was read from the file, or why it was refused.
type Outcome = rows(Text) | refused(Text)

const names: List<Text> = ["so", "soo", "zo", "חחח", "olé", "1999"]

const wide_header = "spelling,earliest,latest,note,source\n"

fn words() -> List<spellings.Spelling> {
  parse_list(names.map(name => "{name},2000,2000\n").join(""))
}

fn outcome(kind: Kind, source: Str) -> Outcome {
  match kind {
    :list => :rows("{spellings.parse(source) catch e { return :refused("{e}") }}")
    :evidence => :rows("{findings.parse(source, words()) catch e { return :refused("{e}") }}")
  }
}

// A header and good rows, with the columns in any order. One or two are named "note".
fn random_rows(edit rng: random.Rng, kind: Kind) -> List<List<Text>> {
  var rows = List<List<Text>>()
  rows.push(match kind {
    :list => ["spelling", "earliest", "latest", "note", "note"]
    :evidence => ["spelling", "finding", "parent", "note", "note"]
  })

  for name in names[1..2 + rng.below(names.size - 1)] {
    (second, third) = match kind {
      :list => (
        pick(edit rng, ["1990", " 1990-02", "1990-02-28\u{a0}"]),
        pick(edit rng, ["1990", "2005-06 "]),
      )
      :evidence => if rng.chance(0.5) {
        (pick(edit rng, ["from", " Not From\t"]), names[0])
      } else {
        (pick(edit rng, ["COINED", "\u{3000}not coined"]), "")
      }
    }

    rows.push([name, second, third, pick(edit rng, ["", "forum"]), pick(edit rng, ["", "chat"])])
  }

  var order = List.filled_by(4 + rng.below(2), column => column)
  rng.shuffle(edit order)
  rows.map(row => order.map(column => row[column]))
}

fn written(rows: [List<Text>], ending: Str = "\n") -> Text {
  rows.map(row => row.join(",") + ending).join("")
}

fn note_column(rows: [List<Text>]) -> Size { rows[0].find("note") else panic("there's a note") }

// Writes the rows as CSV, with the columns in any order.
pub fn random_csv(edit rng: random.Rng, rows: [List<Text>]) -> Text {
  var order = List.filled_by(rows[0].size, column => column)
  rng.shuffle(edit order)

  var source = pick(edit rng, ["", "\u{feff}"])
  for row in rows {
    source += order.map(column => random_cell(edit rng, row[column])).join(",")
    source += pick(edit rng, ["\n", "\r\n", "\n\n"])
  }

  source
}

fn random_cell(edit rng: random.Rng, cell: Str) -> Text {
  text = padded(edit rng, cell, ["", "", " ", "\t", "\u{a0}", "\u{3000}"])
  is_quoted = cell.has(',') or cell.has('"') or rng.chance(0.3)
  if not is_quoted { return text }
  padded(edit rng, "\"{text.replace(`"`, `""`)}\"", ["", "", " ", " \t"])
}

fn padded(edit rng: random.Rng, text: Str, spaces: [Str]) -> Text {
  before = pick(edit rng, spaces)
  before + text + pick(edit rng, spaces)
}

// Headers, columns and cells

test "a spreadsheet's export is read" {
  listed = spellings.parse(
    "\u{feff}Source, Latest,Earliest,Spelling\r\nforum, 2005 ,2003,\" o, rly \"\r\n\r\n"
  )
  expect listed == parse_list(`"o, rly",2003,2005`)
}

test "the header is required" {
  source = each("", "so,2003,2004", "spelling,earliest\nso,2003")
  expect spellings.parse(source) fails BadHeader { .. }
}

test "columns that are ignored may share a name" {
  header = "spelling,earliest,source,latest,{each("source", "Source")}"
  expect spellings.parse("{header}\nso,2003,forum,2005,blog") == parse_list("so,2003,2005")
}

test "a column that's needed may not be named twice" {
  header = "spelling,earliest,latest,{each("spelling", "Earliest", " latest")}"
  expect spellings.parse("{header}\nso,2003,2005,2004") fails csv.ParseError {
    line: 1,
    kind: :duplicate_column,
  }
}

test "spaces around a quoted cell, or a column's name, are ignored" {
  source = each(
    "earliest, latest, spelling\n2003, 2005, \"o, rly\"",
    "spelling,earliest,latest\n\"o, rly\" ,2003,2005",
    "spelling\u{a0},earliest,latest\n\"o, rly\",2003,2005",
  )

  expect spellings.parse(source) == parse_list(`"o, rly",2003,2005`)
}

test "a quote that's left open doesn't swallow the rows below it" {
  source = "spelling,earliest,latest,note\nso,2003,2005,{each("", " ")}\"as in\nsoo,2004,2006,\n"
  expect spellings.parse(source) fails csv.ParseError { line: 2, .. }
}

test "a row has as many cells as the header" {
  expect parse_list("so,2004") fails csv.ParseError { line: 2, .. }
  expect parse_list("1,2000,2003,2004") fails csv.ParseError { line: 2, kind: :wrong_cell_count }
}

test "the evidence is laid out by the same rules as the list" {
  source = "\u{feff}Parent,note, FINDING,Spelling\u{a0},Note\r\n\r\n so ,a, from , \"soo\" ,b\r\n"
  expect findings.parse(source, words()) == parse_evidence("soo,from,so", words())
}

test "evidence that breaks those rules is refused" {
  expect findings.parse(each("", "soo,from,so", "spelling,finding"), words()) fails BadHeader { .. }
  expect parse_evidence("so,coined", words()) fails csv.ParseError {
    line: 2,
    kind: :wrong_cell_count,
  }

  expect findings.parse("spelling,finding,parent,Parent", words()) fails csv.ParseError {
    line: 1,
    kind: :duplicate_column,
  }
}

test "the first bad row is named by its line in the file" {
  rows = "so,coined,,\"two\nlines\"\n\nsoo,maybe,so,\nzoo,coined,,\nshort\n\"open"
  expect findings.parse("spelling,finding,parent,note\n{rows}", words()) fails BadRow {
    line: 5,
    reason: findings.Problem.unknown_finding.message,
  }
}

// Ditto marks

fn is_refused_for_a_quote(read: Outcome, line: Int) -> Bool {
  read is :refused(message)
    and message.contains("quote")
    and (message.starts_with("line {line}:") or message.ends_with("on line {line}"))
}

test "a file with ditto marks is refused at the first, wherever they are" {
  kind = each(Kind.all)
  for seed in 0..1000 {
    var rng = random.new(u64(seed)), rows = random_rows(edit rng, kind)
    (column, first) = (note_column(rows), 1 + rng.below(rows.size - 1))
    ending = pick(edit rng, ["\n", "\r\n"])
    expect outcome(kind, written(rows, ending)) is :rows(_)

    rows[first][column] = pick(edit rng, [`"`, ` "`, `" `])
    for later in first + 1..rows.size {
      rows[later][column] = pick(edit rng, [`"`, ` " `, `"forum"`, "forum", ""])
    }

    expect is_refused_for_a_quote(outcome(kind, written(rows, ending)), first + 1)
  }
}

test "a note of several lines changes nothing, unless it holds rows" {
  kind = each(Kind.all)
  for seed in 0..1000 {
    var rng = random.new(u64(seed)), rows = random_rows(edit rng, kind)
    (plain, column, at) = (outcome(kind, written(rows)), note_column(rows), rng.below(rows.size))
    whole_row = rows[1].join(",")
    var lines = List.filled_by(2 + rng.below(3), _ => {
      pick(edit rng, ["", "a letter", "from a student, it seems", "in 1993, and later", `a ""so""`])
    })

    rows[at][column] = "\"({lines.join("\n")})\""
    expect outcome(kind, written(rows)) == plain

    for _ in 0..2 { lines.insert(1, whole_row) }
    rows[at][column] = "\"({lines.join("\n")})\""
    expect is_refused_for_a_quote(outcome(kind, written(rows)), at + 1)
  }
}

fn is_joined(kind: Kind, source: Str, line: Size = 2) -> Bool {
  outcome(kind, source) == :refused("{JoinedRows { line }}")
}

test "a line looks like a row of the list by its two dates alone" {
  row = "{wide_header}so,1990,1991,,\"see\n"
  expect is_joined(:list, "{row}{each(",2005,1990", `x, ""1990"" ,1991-02-03,,,,`)}\"")
  expect outcome(:list, "{row}{each("x,1990", "x,1990,1991s", "x,0000,1991", "1990,1991,x")}\"")
    == outcome(:list, "{wide_header}so,1990,1991,,")
}

test "a line looks like a row of the evidence by its finding alone" {
  row = "spelling,finding,parent,note\nso,coined,,\"see\n"
  expect is_joined(:evidence, "{row}{each("x,from", `,""Not Coined"",x,,,`)}\"")
  expect outcome(:evidence, "{row}{each("from,x", "x,from so,x", "x,,from")}\"")
    == outcome(:evidence, "{row}\"")
}

test "ditto marks are blamed before whatever else they make wrong with the row" {
  rows = each(
    "so,1990,1991,\",\nsoo,1990,1991,,\"",
    "so,1990,1991,\",\nsoo,1990,1991,\",5\" disk",
    "\",1990,1991,,\n\",1990,1991,,",
    "so,1992,1991,,\"\nsoo,1990,1991,,\"\n\"open",
  )

  expect is_joined(:list, "{wide_header}\n{rows}", line: 3)
}

test "each row of several lines is judged by its own lines alone" {
  notes =
    "{wide_header}so,1990,1991,,\"a\nletter\"\n\"\n\"\n\nsoo,1990,1991,\"a\r\nchat\",\"in\n\"\n"
  expect spellings.parse("{notes}zo,1990,1991,,\"a\nforum\"").size == 3
  expect is_joined(:list, "{notes}zo,1990,1991,,\"\nzoo,1990,1991,,\"{each("", "a")}", line: 10)
}

test "a row that's bad by itself isn't put down to ditto marks" {
  dittos = "soo,1990,1991,,\"\nzo,1990,1991,,\""
  expect outcome(:list, "{wide_header}so,1992,1991,,\n{dittos}")
    == :refused("line 2: earliest is after latest")
  source = "{wide_header}so,1990,1991,,\nzo,1990,1991,,\"a\"b\n{dittos}"
  expect spellings.parse(source) fails csv.ParseError { line: 3, kind: :text_after_quote }
}

// README.md gives this as the rule's limit.
test "ditto marks aren't noticed unless two of their lines look like rows" {
  rows = each("so,1990,1991,,\"\nsoo,1990s,1991,,\"", "\"o, rly\",1990,1991,,\"\nsoo,1990,1991,,\"")

  expect spellings.parse("{wide_header}{rows}").size == 1
}

// Empty rows

fn random_empty_row(edit rng: random.Rng) -> List<Text> {
  List.filled_by(1 + rng.below(7), _ => {
    pick(edit rng, ["", "", " ", "\t", "\u{a0}", "\u{200b}", `""`, ` " " `, "\"\n\""])
  })
}

// Leaves one row, which may be the header, with nothing but a note.
fn spoil(edit rows: List<List<Text>>, at: Size) {
  column = note_column(rows)
  rows[at] = List.filled(rows[at].size, "")
  rows[at][column] = "look this up"
}

test "empty rows change nothing but line numbers" {
  kind = each(Kind.all)
  for seed in 0..1000 {
    var rng = random.new(u64(seed)), rows = random_rows(edit rng, kind)
    at = rng.below(rows.size)
    if rng.chance(0.5) { spoil(edit rows, at) }

    var source = pick(edit rng, ["", "\u{feff}"]), line = 0
    for index in 0..=rows.size {
      source += written(List.filled_by(rng.below(3), _ => random_empty_row(edit rng)))
      if index == at { line = source.count("\n") + 1 }
      if rows.get(index) is some(row) { source += written([row]) }
    }

    expect outcome(kind, source) == match outcome(kind, written(rows)) {
      :rows(read) => Outcome.rows(read)
      :refused(message) => :refused(message.replace("line {at + 1}:", "line {line}:"))
    }
  }
}

test "a file of nothing but empty rows has no header" {
  expect spellings.parse(each(",,", ",,\n \n\"\"\n")) fails BadHeader { .. }
}

// Direction marks

const direction_marks: List<Text> = [
  "\u{61c}",
  "\u{200e}",
  "\u{200f}",
  "\u{202a}",
  "\u{202b}",
  "\u{202c}",
  "\u{202d}",
  "\u{202e}",
  "\u{2066}",
  "\u{2067}",
  "\u{2068}",
  "\u{2069}",
]

test "direction marks change nothing, wherever they are" {
  kind = each(Kind.all)
  for seed in 0..1000 {
    var rng = random.new(u64(seed)), rows = random_rows(edit rng, kind)
    if rng.chance(0.2) { spoil(edit rows, rng.below(rows.size)) }

    column = rng.below(rows[0].size)
    for edit row in rows {
      cell = row[column]
      row[column] = if rng.chance(0.1) { `"` } else { pick(edit rng, [cell, " \"{cell}\" "]) }
    }

    rows.insert(rng.below(rows.size), random_empty_row(edit rng))
    source = pick(edit rng, ["", "\u{feff}"]) + written(rows, pick(edit rng, ["\n", "\r\n"]))

    var marked = ""
    for char in source.chars {
      while rng.chance(0.2) { marked += direction_marks[rng.below(direction_marks.size)] }
      marked.push_char(char)
    }

    expect outcome(kind, marked + direction_marks[seed % 12]) == outcome(kind, source)
  }
}

test "the marks' neighbors are still refused, or still make a different spelling" {
  control = each("\u{1}", "\u{1b}", "\u{7f}", "\u{9f}", "\u{2028}", "\u{2029}")
  expect outcome(:list, "{wide_header}s{control}o,1990,1991,,")
    == :refused("line 2: the spelling has a control character")

  other = each(
    "\u{61b}",
    "\u{61d}",
    "\u{200b}",
    "\u{200c}",
    "\u{200d}",
    "\u{2010}",
    "\u{202f}",
    "\u{2065}",
    "\u{206a}",
  )
  expect spellings.parse("{wide_header}so,1990,1991,,\ns{other}o,1990,1991,,").size == 2
}
