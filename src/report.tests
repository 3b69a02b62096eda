import ./evidence { Evidence }
import ./findings { Finding }
import ./helpers { compare_rows, revise_rows }
import ./model { RandomModule, random_findings, random_spellings }
import ./old_module { OldModule }

fn render_rows(rows: Str) -> Text { render(compare_rows(rows)) }

test "families are drawn in date order" {
  rows = "very,2005,2005\nsoooo,2004,2004\nzoo,2003,2003\nzo,2002,2002\nsoo,2001,2001\nso,2000,2000"
  expect render_rows(rows) == """
    Old tree, attached in date order: costs 20
    so           2000  6  fresh coinage
    ├─ soo       2001  1
    │  └─ soooo  2004  2
    └─ zo        2002  2
       └─ zoo    2003  1
    very         2005  8  fresh coinage

    New tree, the cheapest: costs 20, which is the same
    so           2000  6  fresh coinage
    ├─ soo       2001  1
    │  └─ soooo  2004  2
    └─ zo        2002  2
       └─ zoo    2003  1
    very         2005  8  fresh coinage

    """
}

test "a tied link is marked with its alternatives" {
  expect render_rows("pls,2000,2001\nplz,2001,2001\npl,2002,2002\nPL,2003,2003").ends_with("""
    New tree, the cheapest: costs 14, which is the same
    pls       2000 to 2001  7  fresh coinage * or from "plz"
    ├─ plz    2001          2  * or a fresh coinage
    └─ pl     2002          3  * or from "plz"
       └─ PL  2003          2

    {legend}
    """)
}

test "wide characters keep the columns in line" {
  expect render_rows("草,2000,2000\nwww,2001,2001")
    .ends_with("草   2000  5  fresh coinage\nwww  2001  7  fresh coinage\n")
}

test "an empty list has two empty trees" {
  expect render_rows("") == """
    Old tree, attached in date order: costs 0

    New tree, the cheapest: costs 0, which is the same

    """
}

test "a grandparent that's definitely later gets a caution" {
  expect render_rows("so,2010,2010\nsoo,2000,2010\nsooo,2000,2000")
    .ends_with("\n\nCaution: \"sooo\" descends from \"so\", which is definitely later.\n")
  expect not render_rows("so,2010,2010\nsoo,2000,2010\nsooo,2000,2010-01-01").contains("Caution")
}

test "a link's alternatives are all printed" {
  expect render_rows("ab,2000,2000\nac,2000,2000\nad,2000,2000").ends_with("""
    ab     2000  6  fresh coinage * or from "ac", or from "ad"
    ├─ ac  2000  5  * or a fresh coinage, or from "ad"
    └─ ad  2000  5  * or a fresh coinage, or from "ac"

    {legend}
    """)
}

test "each caution is printed, and names the nearest ancestor that's definitely later" {
  rows = "so,2010,2010\nsoo,2005,2010\nsooo,2000,2005\nsoooo,2000,2000\nsooooo,2000,2000"
  expect render_rows(rows).split_text("\n\n").last() == """
    Caution: "sooo" descends from "so", which is definitely later.
    Caution: "soooo" descends from "soo", which is definitely later.
    Caution: "sooooo" descends from "soo", which is definitely later.

    """
}

test "siblings are in order of their earliest dates, then their latest, then as listed" {
  rows = "sop,2002,2003\nson,2001,2009\nsol,2001,2004\nsob,2001,2004\nso,2000,2000"
  expect render_rows(rows).starts_with("""
    Old tree, attached in date order: costs 22
    so      2000          6  fresh coinage
    ├─ sol  2001 to 2004  4
    ├─ sob  2001 to 2004  4
    ├─ son  2001 to 2009  4
    └─ sop  2002 to 2003  4
    """)
}

fn render_evidence(listed: Str, found: Str) -> Text { render_revision(revise_rows(listed, found)) }

test "an attested link says so, between its coinage and its alternatives" {
  expect render_evidence("pls,2000,2001\nplz,2001,2001", "pls,coined,\npls,from,plz") == """

    Evidence tree: costs 9, which is the same as the new tree
    pls     2000 to 2001  7  fresh coinage (attested) * or from "plz"
    └─ plz  2001          2  * or a fresh coinage

    {legend}
    """
}

test "the evidence tree has its own cautions, and lists its changes" {
  expect render_evidence("so,2010,2010\nsoo,2000,2010\nzoo,2000,2000", "soo,from,so\nzoo,from,soo")
    == """

      Evidence tree: costs 9, which is the same as the new tree
      so         2010          6  fresh coinage
      └─ soo     2000 to 2010  1  (attested)
         └─ zoo  2000          2  (attested)

      Caution: "zoo" descends from "so", which is definitely later.

      """
  expect render_evidence("so,2010,2010\nsoo,2000,2010\nzoo,2000,2000", "zoo,coined,") == """

    Evidence tree: costs 11, which is 2 more than the new tree
    zoo       2000          7  fresh coinage (attested)
    └─ soo    2000 to 2010  2
       └─ so  2010          2

    Changed: "so" is from "soo", not a fresh coinage.
    Changed: "soo" is from "zoo", not from "so".
    Changed: "zoo" is a fresh coinage, not from "soo".

    """
}

expect render_evidence("", "") == "\nEvidence tree: costs 0, which is the same as the new tree\n"

// A plain model of the report, which shares no code with it but the lining up of columns.
data Drawing {
  both: Comparison,
  origins: List<Origin>,
  alternatives: List<List<Origin>>,
  found: List<Finding> = [],
}

fn Drawing.price(self, child: Size) -> Int {
  row = @both.priced.rows[child]
  :parent(parent) = @origins[child] else return row.coinage else panic("the link has a price")
  row.parents[parent] else panic("the link has a price")
}

fn Drawing.cost(self) -> Int { List.filled_by(@origins.size, child => @price(child)).sum() }

fn Drawing.remark(self, child: Size) -> List<Text> {
  var parts = List<Text>(), others = List<Text>()
  if @origins[child] == :coinage { parts.push("fresh coinage") }
  if @found.any(
    row => row.is_attested and row.spelling == child and row.origin == @origins[child]
  ) {
    parts.push("(attested)")
  }

  if @alternatives[child].has(:coinage) { others.push("a fresh coinage") }
  for parent, word in @both.spellings {
    if @alternatives[child].has(:parent(parent)) { others.push("from \"{word.text}\"") }
  }

  if others.size > 0 { parts.push("* or {others.join(", or ")}") }
  if parts.is_empty() { [] } else { [parts.join(" ")] }
}

// The rows for the spellings that have this origin, each followed by those for its descendants.
fn Drawing.rows(self, origin: Origin, indent: Str) -> List<List<Text>> {
  var siblings = List<(Text, Size)>(), rows = List<List<Text>>()
  for child, word in @both.spellings {
    dates = "{word.first_seen.earliest} {word.first_seen.latest}"
    if @origins[child] == origin { siblings.push((dates, child)) }
  }

  for position, (_, child) in siblings.sorted() {
    (branch, below) = if origin == :coinage {
      ("", "")
    } else if position < siblings.size - 1 {
      ("├─ ", "│  ")
    } else {
      ("└─ ", "   ")
    }

    word = @both.spellings[child]
    cells: List<Text> = ["{indent}{branch}{word.text}", word.dates, "{@price(child)}"]
    rows.push(cells + @remark(child))
    rows.append(@rows(:parent(child), "{indent}{below}"))
  }

  rows
}

fn Drawing.table(self) -> Text {
  unicode.format_table(@rows(:coinage, ""), [:left, :left, :right])
}

// The nearest comes first.
fn Drawing.ancestors(self, child: Size) -> List<Size> {
  :parent(parent) = @origins[child] else return []
  [parent] + @ancestors(parent)
}

fn Drawing.cautions(self) -> Text {
  var text = ""
  for child, word in @both.spellings {
    ancestors = @ancestors(child).map(ancestor => @both.spellings[ancestor])
    later = ancestors.first_where(other => word.first_seen.latest < other.first_seen.earliest)
      else continue
    text += "Caution: \"{word.text}\" descends from \"{later.text}\", which is definitely later.\n"
  }

  text
}

fn expected_report(both: Comparison) -> Text {
  before = Drawing {
    both,
    origins: both.old_tree.origins,
    alternatives: both.spellings.map(_ => List<Origin>()),
  }

  after = Drawing { both, origins: both.new_tree.origins, alternatives: both.alternatives }
  saving = before.cost() - after.cost()
  change = if saving == 0 { "the same" } else { "{saving} less" }
  paragraphs: List<Text> = [
    "Old tree, attached in date order: costs {before.cost()}\n{before.table()}",
    "New tree, the cheapest: costs {after.cost()}, which is {change}\n{after.table()}",
    if after.table().contains("*") { legend } else { "" },
    after.cautions(),
  ]

  paragraphs.filter(paragraph => not paragraph.is_empty()).join("\n")
}

test "the whole report is what a plain model draws" {
  for seed in 0..1000 {
    with OldModule = RandomModule { seed: u64(seed) } {
      both = comparison.compare(random_spellings(u64(seed), seed % 13))
      expect render(both) == expected_report(both)
    }
  }
}

fn Drawing.changes(self) -> Text {
  var text = ""
  for child, word in @both.spellings {
    name = word.text
    text += match (@origins[child], @both.new_tree.origins[child]) {
      (:coinage, :coinage) => ""
      (:parent(now), :parent(before)) if now == before => ""
      (:parent(now), :parent(before)) =>
        "Changed: \"{name}\" is from {@quote(now)}, not from {@quote(before)}.\n"
      (:coinage, :parent(before)) =>
        "Changed: \"{name}\" is a fresh coinage, not from {@quote(before)}.\n"
      (:parent(now), :coinage) =>
        "Changed: \"{name}\" is from {@quote(now)}, not a fresh coinage.\n"
    }
  }

  text
}

fn Drawing.quote(self, spelling: Size) -> Text { "\"{@both.spellings[spelling].text}\"" }

fn expected_revision(revised: Revision, found: [Finding]) -> Text {
  both = revised.both
  before = Drawing { both, origins: both.new_tree.origins, alternatives: both.alternatives }
  after = Drawing { both, origins: revised.tree.origins, alternatives: revised.alternatives, found }
  extra = after.cost() - before.cost()
  change = if extra == 0 { "the same as the new tree" } else { "{extra} more than the new tree" }
  paragraphs: List<Text> = [
    "\nEvidence tree: costs {after.cost()}, which is {change}\n{after.table()}",
    if after.table().contains("*") { legend } else { "" },
    after.cautions(),
    after.changes(),
  ]

  paragraphs.filter(paragraph => not paragraph.is_empty()).join("\n")
}

test "the evidence tree is what a plain model draws" {
  for seed in 0..2000 {
    with OldModule = RandomModule { seed: u64(seed) } {
      words = random_spellings(u64(seed), seed % 13)
      rows = random_findings(u64(seed), words)
      if not Evidence.of(rows).untraceable(words).is_empty() { continue }
      revised = revision.revise(comparison.compare(words), Evidence.of(rows))
      expect render_revision(revised) == expected_revision(revised, rows)
    }
  }
}
