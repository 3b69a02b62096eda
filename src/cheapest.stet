// Finds a minimum spanning arborescence: the cheapest tree with one origin for each spelling.
import ./contraction { Contraction, contract }
import ./prices { Prices }
import ./trees { Origin, Tree }

pub fn cheapest_tree(priced: Prices) -> Tree {
  claim priced.allows(result)
  claim every rival: Tree {
    if priced.allows(rival) { priced.cost(result) <= priced.cost(rival) }
  }

  contracted = contract(priced)
  tree = expand(contracted)

  // The tolls are proved to be a lower bound, so this check leaves no doubt about the tree.
  if not priced.allows(tree) or priced.total(tree) != contracted.groups.sum(group => group.toll) {
    panic("the tree costs exactly the tolls")
  }

  tree
}

// The second half of Chu-Liu/Edmonds. From the outside in, each group takes its cheapest entry,
// unless the entry of a group around it already leads to one of its members.
fn expand(contracted: Contraction) -> Tree {
  var origins: List<Origin?> = List.filled(contracted.slack.rows.size, none)
  for group in reverse contracted.groups {
    is_entered = any child, origin in origins { group.members[child] and origin is not none }
    if not is_entered { origins[group.entry.child] = group.entry.origin }
  }

  Tree.of(origins.map(origin => origin else panic("each spelling is a group, and so is entered")))
    else panic("each cycle is broken where it's entered")
}
