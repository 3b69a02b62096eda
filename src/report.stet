// Draws the two trees as text.
import unicode
import ./comparison { Comparison }
import ./trees { Origin, Tree }

const legend = "* An equally cheap tree has this link instead. Others may have to change with it.\n"

pub fn render(both: Comparison) -> Text {
  old_cost = both.priced.total(both.old_tree)
  new_cost = both.priced.total(both.new_tree)
  saving = if new_cost == old_cost { "the same" } else { "{old_cost - new_cost} less" }

  var text = "Old tree, attached in date order: costs {old_cost}\n"
  text += draw(both, both.old_tree, List.filled(both.spellings.size, List<Origin>()))
  text += "\nNew tree, the cheapest: costs {new_cost}, which is {saving}\n"
  text += draw(both, both.new_tree, both.alternatives)
  if both.alternatives.any(others => not others.is_empty()) { text += "\n{legend}" }
  text + cautions(both)
}

fn cautions(both: Comparison) -> Text {
  var text = ""
  for position, spelling in both.spellings {
    ancestor = both.later_ancestor(position) else continue
    name = both.spellings[ancestor].text
    text += "Caution: \"{spelling.text}\" descends from \"{name}\", which is definitely later.\n"
  }

  if text.is_empty() { "" } else { "\n{text}" }
}

fn draw(both: Comparison, tree: Tree, alternatives: [List<Origin>]) -> Text {
  rows = outline(both, tree).map(line => {
    spelling = both.spellings[line.spelling]
    cells: List<Text> = [
      "{line.branch}{spelling.text}",
      spelling.dates,
      "{both.priced.link_price(tree, line.spelling)}",
    ]
    cells + remarks(both, tree.origins[line.spelling], alternatives[line.spelling])
  })

  unicode.format_table(rows, [:left, :left, :right])
}

// The last cell of a spelling's line, if it needs one.
fn remarks(both: Comparison, origin: Origin, alternatives: [Origin]) -> List<Text> {
  others = alternatives
    .map(other => match other {
      :coinage => "or a fresh coinage"
      :parent(parent) => "or from \"{both.spellings[parent].text}\""
    })
    .join(", ")

  match (origin, others.is_empty()) {
    (:coinage, true) => ["fresh coinage"]
    (:coinage, false) => ["fresh coinage * {others}"]
    (:parent(_), true) => []
    (:parent(_), false) => ["* {others}"]
  }
}

// `branch` is drawn before the spelling, and `indent` before each of its descendants' branches.
data Line { spelling: Size, branch: Text = "", indent: Text = "" }

// Puts each spelling below its parent, with siblings in date order.
fn outline(both: Comparison, tree: Tree) -> List<Line> {
  by_date = List.filled_by(both.spellings.size, spelling => spelling).sorted_by(spelling => {
    period = both.spellings[spelling].first_seen
    (period.earliest, period.latest)
  })

  var lines = List<Line>(), stack = List<Line>()
  for spelling in reverse by_date {
    if tree.origins[spelling] == :coinage { stack.push(Line { spelling }) }
  }

  while stack.pop() is some(line) {
    children = by_date.filter(child => tree.origins[child] == :parent(line.spelling))
    for child in reverse children {
      (branch, indent) = if child == children.last() { ("└─ ", "   ") } else { ("├─ ", "│  ") }
      stack.push(Line {
        spelling: child,
        branch: line.indent + branch,
        indent: line.indent + indent,
      })
    }

    lines.push(line)
  }

  lines
}
