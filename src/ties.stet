// Finds every origin that a spelling has in any of the cheapest trees.
//
// A tree costs exactly the tolls if none of its links has slack, and it enters each group that has
// a toll just once. So a link into such a group is of use if it has no slack, and its parent can be
// reached without passing through the group.
import graph { Graph }
import ./contraction { Group, contract, is_outside }
import ./prices { Prices }
import ./trees { Origin }

// Each spelling's list begins with its coinage, if that's in it, and has its parents in order.
pub fn cheapest_origins(priced: Prices) -> List<List<Origin>> {
  proved require priced.is_square()

  contracted = contract(priced)
  rows = contracted.slack.rows
  tight_parents = Graph.of(rows, (edit links, row) => {
    for parent, slack in row.parents {
      if slack == 0 { links.add(parent) }
    }
  })

  tight_children = tight_parents.reversed()

  // Each group is settled after those around it, which say where it can be approached from.
  groups = contracted.groups.filter(is_entered_once)
  var origins = List.filled(rows.size, List<Origin>())
  for child, row in rows {
    if row.coinage == 0 { origins[child].push(:coinage) }
  }

  for index, group in reverse groups {
    around = groups[index + 1..].first_where(outer => outer.members[group.entry.child])
    region = if around is some(outer) { outer.members } else { List.filled(rows.size, true) }

    // allow(slow-guard): checking the starting points costs less than the search from them.
    is_reached = tight_children.reached_along(
      entrances(region, origins).filter(spelling => not group.members[spelling]),
      (_, child) => region[child] and not group.members[child],
    )

    for child, is_member in group.members {
      if not is_member { continue }
      for parent in tight_parents.successors(child) {
        if is_reached[parent] { origins[child].push(:parent(parent)) }
      }
    }
  }

  origins.map(found => found.sorted_by(origin => if origin is :parent(parent) {
    parent
  } else {
    -1
  }))
}

// A cheapest tree may enter a cycle that has no toll as often as it likes.
fn is_entered_once(group: Group) -> Bool {
  group.toll > 0 or group.members.count(is_member => is_member) == 1
}

// The members at which some cheapest tree enters a region.
fn entrances(region: [Bool], origins: [List<Origin>]) -> List<Int> {
  var found = List<Int>()
  for child, options in origins {
    if region[child] and options.any(origin => is_outside(region, origin)) { found.push(child) }
  }

  found
}
