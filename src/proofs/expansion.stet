// Why a group that's entered by any one link expands to a tree that enters each of its parts once.
part of expansion

spec fn way_into(group: Group, from_outside: Link?) -> Link {
  if from_outside is some(link) and group.has(link.child) { link } else { group.entry }
}

// A spelling's origin, if `way_in` enters the groups around it that aren't among the first `end`.
pub spec fn origin_within(groups: [Group], end: Int, way_in: Link?, spelling: Int) -> Origin {
  decreases end

  group = groups.get(end - 1) else return way_in?.origin else Origin.coinage
  if group.has(spelling) {
    origin_within(groups, end - 1, way_into(group, way_in), spelling)
  } else {
    origin_within(groups, end - 1, way_in, spelling)
  }
}

// The members of the group at `index` have the origins that they get if `link` enters it.
pub spec fn is_expanded(groups: [Group], index: Int, link: Link, origins: [Origin]) -> Bool {
  is_nested(groups, origins.size)
    and 0 <= index < groups.size
    and groups[index].has(link.child)
    and every child, origin in origins {
      if groups[index].has(child) { origin == origin_within(groups, index, link, child) }
    }
}

pub proof fn link_is_kept(groups: [Group], end: Int, link: Link) {
  claim origin_within(groups, end, link, link.child) == link.origin
  decreases end

  if end > 0 { link_is_kept(groups, end - 1, link) }
}

// The outermost of the first `end` groups around a spelling is expanded along with all that's in
// it.
proof fn part_is_expanded(
  groups: [Group],
  end: Int,
  way_in: Link?,
  origins: [Origin],
  spelling: Int,
) {
  require is_nested(groups, origins.size) and 0 <= end <= groups.size

  spec index = last_around(groups[..end], spelling)

  require index >= 0
  require every child, origin in origins {
    if groups[index].has(child) { origin == origin_within(groups, end, way_in, child) }
  }

  claim is_expanded(groups, index, way_into(groups[index], way_in), origins)
}

// A group is its entrant alone, or else each member is in a part that's entered from within it, or
// by the same link.
proof fn descend(groups: [Group], index: Int, link: Link, origins: [Origin], member: Int) {
  require is_expanded(groups, index, link, origins) and groups[index].has(member)

  spec inner = last_around(groups[..index], member)
  claim if inner < 0 { member == link.child }
  claim if inner >= 0 {
    inner < index
      and groups[inner].has(member)
      and is_expanded(groups, inner, way_into(groups[inner], link), origins)
      and groups[index].has_parent(groups[inner].entry.origin)
      and contraction.is_cycle(groups[..index], groups[index].members)
      and every other in 0..origins.size {
        if groups[inner].has(other) { groups[index].has(other) }
      }
  }

  if inner >= 0 { part_is_expanded(groups, index, link, origins, member) }
}

// Any member but the entrant has a parent in the group, by the entry of some group within it.
pub proof fn member_stays_inside(
  groups: [Group],
  index: Int,
  link: Link,
  origins: [Origin],
  member: Int,
) {
  require is_expanded(groups, index, link, origins) and groups[index].has(member)
  claim if member == link.child { origins[member] == link.origin }
  claim if member != link.child {
    groups[index].has_parent(origins[member]) and any group in groups {
      group.entry.child == member and group.entry.origin == origins[member]
    }
  }

  decreases index

  link_is_kept(groups, index, link)
  descend(groups, index, link, origins, member)
  inner = last_around(groups[..index], member)
  if inner >= 0 {
    member_stays_inside(groups, inner, way_into(groups[inner], link), origins, member)
  }
}

// The group at `within` shares a member with the expanded one, and is no later, so it's inside it.
pub proof fn inner_has_one_entrant(
  groups: [Group],
  index: Int,
  link: Link,
  origins: [Origin],
  within: Int,
  member: Int,
) {
  require is_expanded(groups, index, link, origins) and 0 <= within <= index
  require groups[index].has(member) and groups[within].has(member)
  claim groups[within].has_one_entrant(origins)
  decreases index

  if within == index {
    prove every child in 0..origins.size {
      if groups[index].has_entrant(origins, child) { child == link.child }
    } by {
      member_stays_inside(groups, index, link, origins, child)
    }
  } else {
    descend(groups, index, link, origins, member)
    inner = last_around(groups[..index], member)
    inner_has_one_entrant(groups, inner, way_into(groups[inner], link), origins, within, member)
  }
}

spec fn common(set: Subset, members: [Bool]) -> Subset {
  claim result.flags.size == members.size
  claim every spelling, is_member in members {
    result.flags[spelling] == (is_member and set.has(spelling))
  }

  Subset {
    flags: range_list(0, members.size).map(spelling => members[spelling] and set.has(spelling)),
  }
}

// Each member descends from the entrant. Otherwise a trap would go all the way round the group's
// cycle, and so through the part that has the entrant.
pub proof fn trap_has_entrant(
  groups: [Group],
  index: Int,
  link: Link,
  origins: [Origin],
  trap: Subset,
  member: Int,
) {
  require is_expanded(groups, index, link, origins) and is_trap(origins, trap)
  require groups[index].has(member) and trap.has(member)
  claim trap.has(link.child)
  decreases index

  earlier = groups[..index]
  inside = common(trap, groups[index].members)
  if not trap.has(link.child) {
    prove every spelling in 0..origins.size {
      if inside.has(spelling) {
        inside.has_parent(contraction.way_back(earlier, spelling))
          and last_around(earlier, spelling) != last_around(earlier, link.child)
      }
    } by {
      descend(groups, index, link, origins, spelling)
      inner = last_around(earlier, spelling)
      way_in = way_into(groups[inner], link)
      trap_has_entrant(groups, inner, way_in, origins, trap, spelling)
      member_stays_inside(groups, inner, way_in, origins, way_in.child)
    }

    // But any loop goes through every part of the cycle.
    prove contraction.is_loop(earlier, inside)

    // That includes the entrant's.
    prove contraction.visits(earlier, inside, last_around(earlier, link.child))
  }
}

spec fn is_expansion(contracted: Contraction, origins: [Origin]) -> Bool {
  contracted.is_complete()
    and origins.size == contracted.slack.rows.size
    and every child, origin in origins {
      origin == origin_within(contracted.groups, contracted.groups.size, none, child)
    }
}

proof fn outermost_is_expanded(contracted: Contraction, origins: [Origin], spelling: Int) {
  require is_expansion(contracted, origins) and 0 <= spelling < origins.size

  spec groups = contracted.groups
  spec index = last_around(groups, spelling)
  claim index >= 0 and is_expanded(groups, index, groups[index].entry, origins)

  part_is_expanded(groups, groups.size, none, origins, spelling)
}

// A trap would be a cycle of outermost groups, and those have all been merged.
proof fn expansion_has_no_trap(
  contracted: Contraction,
  origins: [Origin],
  trap: Subset,
  member: Int,
) {
  require is_expansion(contracted, origins)
    and is_trap(origins, trap)
    and 0 <= member < origins.size
  claim not trap.has(member)

  groups = contracted.groups
  inside = common(trap, origins.map(_ => true))
  prove every spelling in 0..origins.size {
    if inside.has(spelling) { inside.has_parent(contraction.way_back(groups, spelling)) }
  } by {
    index = last_around(groups, spelling)
    outermost_is_expanded(contracted, origins, spelling)
    trap_has_entrant(groups, index, groups[index].entry, origins, trap, spelling)
    member_stays_inside(groups, index, groups[index].entry, origins, groups[index].entry.child)
  }
}

proof fn expansion_is_a_tight_tree(contracted: Contraction, origins: [Origin]) {
  require is_expansion(contracted, origins)
  claim contracted.is_tight(origins) and is_acyclic(origins)

  groups = contracted.groups
  prove every child, origin in origins { contracted.slack.offer(child, origin) == 0 } by {
    index = last_around(groups, child)
    outermost_is_expanded(contracted, origins, child)
    member_stays_inside(groups, index, groups[index].entry, origins, child)
  }

  prove every within, group in groups { group.has_one_entrant(origins) } by {
    index = last_around(groups, group.entry.child)
    inner_has_one_entrant(groups, index, groups[index].entry, origins, within, group.entry.child)
  }

  prove every trap: Subset {
    every member in 0..origins.size {
      if is_trap(origins, trap) { not trap.has(member) }
    }
  } by {
    expansion_has_no_trap(contracted, origins, trap, member)
  }
}
