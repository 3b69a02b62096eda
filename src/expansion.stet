// The second half of Chu-Liu/Edmonds. From the outside in, each group takes its cheapest entry,
// unless the entry of a group around it already leads to one of its members.
part proofs/expansion

import ./contraction { Contraction, Group, Link, is_nested, last_around }
import ./trees { Origin, Subset, Tree, is_acyclic, is_trap }

pub fn expand(contracted: Contraction) -> Tree {
  proved require contracted.is_complete()
  claim contracted.is_tight(result.origins)
  claim never panics
  claim terminates

  origins = List.filled_by(contracted.slack.rows.size, spelling => origin_of(contracted, spelling))
  proof expansion_is_a_tight_tree(contracted, origins)
  Tree.of(origins) else panic("each cycle is broken where it's entered")
}

// The innermost group around a spelling is the spelling alone, so its link is the way into that.
fn origin_of(contracted: Contraction, spelling: Size) -> Origin {
  spec groups = contracted.groups
  proved require contracted.is_complete() and spelling < contracted.slack.rows.size
  claim result == origin_within(groups, groups.size, none, spelling)
  claim never panics

  var way_in: Link? = none
  for index, group in reverse contracted.groups {
    invariant origin_within(groups, index, way_in, spelling)
      == origin_within(groups, groups.size, none, spelling)
    invariant if way_in is some(link) {
      link.child < contracted.slack.rows.size
    } else {
      last_around(groups, spelling) < index
    }

    is_entered = way_in is some(link) and group.members[link.child]
    if group.members[spelling] and not is_entered { way_in = group.entry }
  }

  way_in?.origin else panic("each spelling is a group, and so is entered")
}
