// These tests try the shared rules on both kinds of file, through their own readers.
import random
import ./findings
import ./spellings

type Kind = list | evidence

// What was read from the file, or why it was refused.
type Outcome = rows(Text) | refused(Text)

const names: List<Text> = ["so", "soo", "zo", "חחח", "olé", "1999"]

fn outcome(kind: Kind, source: Str) -> Outcome {
  words =
    spellings.parse("spelling,earliest,latest\n{names.map(name => "{name},2000,2000\n").join("")}")
  match kind {
    :list => :rows("{spellings.parse(source) catch e { return :refused("{e}") }}")
    :evidence => :rows("{findings.parse(source, words) catch e { return :refused("{e}") }}")
  }
}

fn pick(edit rng: random.Rng, choices: [Str]) -> Text { choices[rng.below(choices.size)] }

// A header and good rows, with the columns in any order. One or two are named "note".
fn random_rows(edit rng: random.Rng, kind: Kind) -> List<List<Text>> {
  var rows = List<List<Text>>()
  rows.push(match kind {
    :list => ["spelling", "earliest", "latest", "note", "note"]
    :evidence => ["spelling", "finding", "parent", "note", "note"]
  })

  for name in names[1..2 + rng.below(names.size - 1)] {
    (second, third) = match kind {
      :list => (
        pick(edit rng, ["1990", " 1990-02", "1990-02-28\u{a0}"]),
        pick(edit rng, ["1990", "2005-06 "]),
      )
      :evidence => if rng.chance(0.5) {
        (pick(edit rng, ["from", " Not From\t"]), names[0])
      } else {
        (pick(edit rng, ["COINED", "\u{3000}not coined"]), "")
      }
    }

    rows.push([name, second, third, pick(edit rng, ["", "forum"]), pick(edit rng, ["", "chat"])])
  }

  var order = List.filled_by(4 + rng.below(2), column => column)
  rng.shuffle(edit order)
  rows.map(row => order.map(column => row[column]))
}

fn written(rows: [List<Text>], ending: Str = "\n") -> Text {
  rows.map(row => row.join(",") + ending).join("")
}

fn note_column(rows: [List<Text>]) -> Size { rows[0].find("note") else panic("there's a note") }

fn is_refused_for_a_quote(read: Outcome, line: Int) -> Bool {
  read is :refused(message)
    and message.contains("quote")
    and (message.starts_with("line {line}:") or message.ends_with("on line {line}"))
}

test "a file with ditto marks is refused at the first, wherever they are" {
  kind = each(Kind.all)
  for seed in 0..1000 {
    var rng = random.new(u64(seed)), rows = random_rows(edit rng, kind)
    (column, first) = (note_column(rows), 1 + rng.below(rows.size - 1))
    ending = pick(edit rng, ["\n", "\r\n"])
    expect outcome(kind, written(rows, ending)) is :rows(_)

    rows[first][column] = pick(edit rng, [`"`, ` "`, `" `])
    for later in first + 1..rows.size {
      rows[later][column] = pick(edit rng, [`"`, ` " `, `"forum"`, "forum", ""])
    }

    expect is_refused_for_a_quote(outcome(kind, written(rows, ending)), first + 1)
  }
}

test "a note of several lines changes nothing, unless it holds rows" {
  kind = each(Kind.all)
  for seed in 0..1000 {
    var rng = random.new(u64(seed)), rows = random_rows(edit rng, kind)
    (plain, column, at) = (outcome(kind, written(rows)), note_column(rows), rng.below(rows.size))
    whole_row = rows[1].join(",")
    var lines = List.filled_by(2 + rng.below(3), _ => {
      pick(edit rng, ["", "a letter", "from a student, it seems", "in 1993, and later", `a ""so""`])
    })

    rows[at][column] = "\"({lines.join("\n")})\""
    expect outcome(kind, written(rows)) == plain

    for _ in 0..2 { lines.insert(1, whole_row) }
    rows[at][column] = "\"({lines.join("\n")})\""
    expect is_refused_for_a_quote(outcome(kind, written(rows)), at + 1)
  }
}
