// Why each link of each cheapest tree is found.
part of ties

// Every coinage of a tight tree has been found, and every link by which one enters a group from
// `index` on.
spec fn misses_none(
  contracted: Contraction,
  groups: [Group],
  index: Int,
  origins: [List<Origin>],
) -> Bool {
  every tree: Tree {
    if contracted.is_tight(tree.origins) {
      every child, origin in tree.origins {
        if origin is :coinage or any outer in max(index, 0)..groups.size {
          groups[outer].has_entrant(tree.origins, child)
        } {
          origins.get(child) is some(found) and found.has(origin)
        }
      }
    }
  }
}

// The tree enters the group just once, so what's in an earlier generation than that is outside it.
// Going back from there within the region leads to one of the region's entrances.
proof fn elder_is_reached(step: Step, tree: Tree, child: Int, elder: Int) {
  require step.is_valid() and misses_none(step.contracted, step.groups, step.index + 1, step.before)
  require step.contracted.is_tight(tree.origins) and step.group().has_entrant(tree.origins, child)
  require step.region.get(elder) == true and tree.generations[elder] < tree.generations[child]
  claim step.is_reached[elder]
  decreases tree.generations[elder]

  // The tree enters the group only once.
  prove step.group().has_one_entrant(tree.origins)

  // Any member would descend from `child`, and so be younger.
  if step.group().has(elder) {
    prove contraction.entrant(tree, step.group(), elder) == child
  }

  if tree.origins[elder] is :parent(parent) and step.region.get(parent) == true {
    elder_is_reached(step, tree, child, parent)
  }
}

proof fn entrant_is_found(step: Step, after: [List<Origin>], tree: Tree, child: Int) {
  require step.is_valid() and step.gives(after)
  require misses_none(step.contracted, step.groups, step.index + 1, step.before)
  require step.contracted.is_tight(tree.origins) and step.group().has_entrant(tree.origins, child)
  claim after[child].has(tree.origins[child])

  if tree.origins[child] is :parent(parent) and step.region.get(parent) == true {
    elder_is_reached(step, tree, child, parent)
  }
}

// The region has the whole group, and is inside any later group that has any of it.
proof fn region_is_next(step: Step) {
  require step.is_valid()
  claim every member in 0..step.region.size {
    if step.group().has(member) { step.region[member] }
  }

  claim every outer in step.index + 1..step.groups.size {
    every member in 0..step.region.size {
      if step.group().has(member) and step.groups[outer].has(member) {
        every spelling, is_in_region in step.region {
          if is_in_region { step.groups[outer].has(spelling) }
        }
      }
    }
  }

  prove every group in step.groups {
    group.members.size == step.region.size and group.has(group.entry.child)
  }
}

proof fn step_misses_none(step: Step, after: [List<Origin>]) {
  require step.is_valid() and step.gives(after)
  require misses_none(step.contracted, step.groups, step.index + 1, step.before)
  claim misses_none(step.contracted, step.groups, step.index, after)

  prove every tree: Tree {
    every child, origin in tree.origins {
      if step.contracted.is_tight(tree.origins) and step.group().has_entrant(tree.origins, child) {
        after[child].has(origin)
      }
    }
  } by {
    entrant_is_found(step, after, tree, child)
  }
}

// Each link enters the group that is its child alone.
proof fn nothing_is_missed(contracted: Contraction, groups: [Group], origins: [List<Origin>]) {
  require is_layered(contracted, groups) and misses_none(contracted, groups, 0, origins)
  require origins.size == contracted.slack.rows.size
  claim every tree: Tree {
    if contracted.is_tight(tree.origins) {
      every child, found in origins { found.has(tree.origins[child]) }
    }
  }
}
