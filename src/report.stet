// Draws the trees as text.
import unicode
import ./chronology { later_ancestor }
import ./comparison { Comparison }
import ./revision { Revision }
import ./trees { Origin, Tree }

const legend = "* An equally cheap tree has this link instead. Others may have to change with it.\n"

pub fn render(both: Comparison) -> Text {
  old_cost = both.priced.total(both.old_tree)
  new_cost = both.priced.total(both.new_tree)
  saving = if new_cost == old_cost { "the same" } else { "{old_cost - new_cost} less" }

  join_paragraphs([
    "Old tree, attached in date order: costs {old_cost}\n" + draw(both, both.old_tree, _ => []),
    "New tree, the cheapest: costs {new_cost}, which is {saving}\n"
      + draw(both, both.new_tree, child => tie_mark(both, both.alternatives[child])),
    legend_for(both.alternatives),
    cautions(both, both.new_tree),
  ])
}

// What follows the report on the other two trees.
pub fn render_revision(revised: Revision) -> Text {
  both = revised.both
  cost = both.priced.total(revised.tree)
  extra = cost - both.priced.total(both.new_tree)
  difference = if extra == 0 { "the same as" } else { "{extra} more than" }

  drawing = draw(both, revised.tree, child => {
    attested_mark(revised, child) + tie_mark(both, revised.alternatives[child])
  })

  "\n" + join_paragraphs([
    "Evidence tree: costs {cost}, which is {difference} the new tree\n{drawing}",
    legend_for(revised.alternatives),
    cautions(both, revised.tree),
    changes(both, revised.tree),
  ])
}

// Puts a blank line between those that aren't empty.
fn join_paragraphs(paragraphs: [Text]) -> Text {
  paragraphs.filter(paragraph => not paragraph.is_empty()).join("\n")
}

fn legend_for(alternatives: [List<Origin>]) -> Text {
  if alternatives.any(others => not others.is_empty()) { legend } else { "" }
}

fn changes(both: Comparison, tree: Tree) -> Text {
  var text = ""
  for position, spelling in both.spellings {
    (now, before) = (tree.origins[position], both.new_tree.origins[position])
    if now == before { continue }
    text += "Changed: \"{spelling.text}\" is {describe(both, now)}, not {describe(both, before)}.\n"
  }

  text
}

fn cautions(both: Comparison, tree: Tree) -> Text {
  var text = ""
  for position, spelling in both.spellings {
    ancestor = later_ancestor(tree, both.spellings, position) else continue
    name = both.spellings[ancestor].text
    text += "Caution: \"{spelling.text}\" descends from \"{name}\", which is definitely later.\n"
  }

  text
}

// Each spelling's line ends with whatever `marks` has to say of its link.
fn draw(both: Comparison, tree: Tree, marks: fn(Size) -> List<Text>) -> Text {
  rows = outline(both, tree).map(line => {
    spelling = both.spellings[line.spelling]
    var cells: List<Text> = [
      "{line.branch}{spelling.text}",
      spelling.dates,
      "{both.priced.link_price(tree, line.spelling)}",
    ]
    remarks = coinage_mark(tree.origins[line.spelling]) + marks(line.spelling)
    if not remarks.is_empty() { cells.push(remarks.join(" ")) }
    cells
  })

  unicode.format_table(rows, [:left, :left, :right])
}

fn coinage_mark(origin: Origin) -> List<Text> {
  if origin == :coinage { ["fresh coinage"] } else { [] }
}

fn attested_mark(revised: Revision, child: Size) -> List<Text> {
  if revised.evidence.attests(child, revised.tree.origins[child]) { ["(attested)"] } else { [] }
}

fn tie_mark(both: Comparison, alternatives: [Origin]) -> List<Text> {
  if alternatives.is_empty() { return [] }
  others = alternatives.map(other => "or {describe(both, other)}").join(", ")
  ["* {others}"]
}

fn describe(both: Comparison, origin: Origin) -> Text {
  match origin {
    :coinage => "a fresh coinage"
    :parent(parent) => "from \"{both.spellings[parent].text}\""
  }
}

// `branch` is drawn before the spelling, and `indent` before each of its descendants' branches.
data Line { spelling: Size, branch: Text = "", indent: Text = "" }

// Puts each spelling below its parent, with siblings in date order.
fn outline(both: Comparison, tree: Tree) -> List<Line> {
  by_date = List.filled_by(both.spellings.size, spelling => spelling).sorted_by(spelling => {
    period = both.spellings[spelling].first_seen
    (period.earliest, period.latest)
  })

  var lines = List<Line>(), stack = List<Line>()
  for spelling in reverse by_date {
    if tree.origins[spelling] == :coinage { stack.push(Line { spelling }) }
  }

  while stack.pop() is some(line) {
    children = by_date.filter(child => tree.origins[child] == :parent(line.spelling))
    for child in reverse children {
      (branch, indent) = if child == children.last() { ("└─ ", "   ") } else { ("├─ ", "│  ") }
      stack.push(Line {
        spelling: child,
        branch: line.indent + branch,
        indent: line.indent + indent,
      })
    }

    lines.push(line)
  }

  lines
}
