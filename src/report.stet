// Draws the trees as text.
import unicode
import ./chronology { later_ancestor }
import ./comparison { Comparison }
import ./evidence { Evidence }
import ./revision { Revision }
import ./trees { Origin, Tree }

const legend = "* An equally cheap tree has this link instead. Others may have to change with it.\n"

pub fn render(both: Comparison) -> Text {
  old_cost = both.priced.total(both.old_tree)
  new_cost = both.priced.total(both.new_tree)
  saving = if new_cost == old_cost { "the same" } else { "{old_cost - new_cost} less" }

  no_evidence = Evidence.of([])

  var text = "Old tree, attached in date order: costs {old_cost}\n"
  text += draw(both, both.old_tree, List.filled(both.spellings.size, List<Origin>()), no_evidence)
  text += "\nNew tree, the cheapest: costs {new_cost}, which is {saving}\n"
  text + draw_with_notes(both, both.new_tree, both.alternatives, no_evidence)
}

// What follows the report on the other two trees.
pub fn render_revision(revised: Revision) -> Text {
  both = revised.both
  cost = both.priced.total(revised.tree)
  extra = cost - both.priced.total(both.new_tree)
  difference = if extra == 0 { "the same as" } else { "{extra} more than" }

  var text = "\nEvidence tree: costs {cost}, which is {difference} the new tree\n"
  text += draw_with_notes(both, revised.tree, revised.alternatives, revised.evidence)
  text + changes(both, revised.tree)
}

fn changes(both: Comparison, tree: Tree) -> Text {
  var text = ""
  for position, spelling in both.spellings {
    (now, before) = (tree.origins[position], both.new_tree.origins[position])
    if now == before { continue }
    text += "Changed: \"{spelling.text}\" is {describe(both, now)}, not {describe(both, before)}.\n"
  }

  if text.is_empty() { "" } else { "\n{text}" }
}

fn draw_with_notes(
  both: Comparison,
  tree: Tree,
  alternatives: [List<Origin>],
  evidence: Evidence,
) -> Text {
  var text = draw(both, tree, alternatives, evidence)
  if alternatives.any(others => not others.is_empty()) { text += "\n{legend}" }
  text + cautions(both, tree)
}

fn cautions(both: Comparison, tree: Tree) -> Text {
  var text = ""
  for position, spelling in both.spellings {
    ancestor = later_ancestor(tree, both.spellings, position) else continue
    name = both.spellings[ancestor].text
    text += "Caution: \"{spelling.text}\" descends from \"{name}\", which is definitely later.\n"
  }

  if text.is_empty() { "" } else { "\n{text}" }
}

fn draw(both: Comparison, tree: Tree, alternatives: [List<Origin>], evidence: Evidence) -> Text {
  rows = outline(both, tree).map(line => {
    spelling = both.spellings[line.spelling]
    cells: List<Text> = [
      "{line.branch}{spelling.text}",
      spelling.dates,
      "{both.priced.link_price(tree, line.spelling)}",
    ]
    origin = tree.origins[line.spelling]
    is_attested = evidence.attests(line.spelling, origin)
    cells + remarks(both, origin, is_attested, alternatives[line.spelling])
  })

  unicode.format_table(rows, [:left, :left, :right])
}

// The last cell of a spelling's line, if it needs one.
fn remarks(
  both: Comparison,
  origin: Origin,
  is_attested: Bool,
  alternatives: [Origin],
) -> List<Text> {
  var parts = List<Text>()
  if origin == :coinage { parts.push("fresh coinage") }
  if is_attested { parts.push("(attested)") }
  if not alternatives.is_empty() {
    others = alternatives.map(other => "or {describe(both, other)}").join(", ")
    parts.push("* {others}")
  }

  if parts.is_empty() { [] } else { [parts.join(" ")] }
}

fn describe(both: Comparison, origin: Origin) -> Text {
  match origin {
    :coinage => "a fresh coinage"
    :parent(parent) => "from \"{both.spellings[parent].text}\""
  }
}

// `branch` is drawn before the spelling, and `indent` before each of its descendants' branches.
data Line { spelling: Size, branch: Text = "", indent: Text = "" }

// Puts each spelling below its parent, with siblings in date order.
fn outline(both: Comparison, tree: Tree) -> List<Line> {
  by_date = List.filled_by(both.spellings.size, spelling => spelling).sorted_by(spelling => {
    period = both.spellings[spelling].first_seen
    (period.earliest, period.latest)
  })

  var lines = List<Line>(), stack = List<Line>()
  for spelling in reverse by_date {
    if tree.origins[spelling] == :coinage { stack.push(Line { spelling }) }
  }

  while stack.pop() is some(line) {
    children = by_date.filter(child => tree.origins[child] == :parent(line.spelling))
    for child in reverse children {
      (branch, indent) = if child == children.last() { ("└─ ", "   ") } else { ("├─ ", "│  ") }
      stack.push(Line {
        spelling: child,
        branch: line.indent + branch,
        indent: line.indent + indent,
      })
    }

    lines.push(line)
  }

  lines
}
