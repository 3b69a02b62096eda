// Finds a minimum spanning arborescence: the cheapest tree with one origin for each spelling.
import ./contraction { Contraction, contract }
import ./prices { Prices }
import ./trees { Origin, Tree }

pub fn cheapest_tree(priced: Prices) -> Tree { expand(contract(priced)) }

// The second half of Chu-Liu/Edmonds. From the outside in, each group takes its cheapest entry,
// unless the entry of a group around it already leads to one of its members.
fn expand(contracted: Contraction) -> Tree {
  var origins: List<Origin?> = List.filled(contracted.slack.rows.size, none)
  for group in reverse contracted.groups {
    is_entered = any child, origin in origins { group.members[child] and origin is not none }
    if not is_entered { origins[group.entry.child] = group.entry.origin }
  }

  Tree.of(origins.map(origin => origin else panic("each spelling is a group, and so is entered")))
    else panic("each cycle is broken where it's entered")
}
