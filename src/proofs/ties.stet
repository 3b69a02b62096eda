// What each step of the search for ties does.
part of ties

spec fn TightLinks.is_valid(self, count: Int) -> Bool {
  @parents.size == count and @children.size == count and is_valid(@parents) and is_valid(@children)
}

spec fn TightLinks.is_of(self, slack: Prices) -> Bool {
  every child in 0..slack.rows.size {
    every parent in 0..slack.rows.size {
      leads(@parents, child, parent) == (slack.offer(child, :parent(parent)) == 0)
        and leads(@children, parent, child) == (slack.offer(child, :parent(parent)) == 0)
    }
  }
}

// The region is the first later group that has this one's entry, or everything if there's none.
spec fn is_region(groups: [Group], index: Int, region: [Bool]) -> Bool {
  groups.get(index) is some(group) and any next in index + 1..groups.size + 1 {
    (every between in index + 1..next { not groups[between].has(group.entry.child) })
      and if next < groups.size {
        groups[next].has(group.entry.child) and region == groups[next].members
      } else {
        every is_member in region { is_member }
      }
  }
}

spec fn is_entrance(region: [Bool], origins: [List<Origin>], child: Int) -> Bool {
  region.get(child) == true and origins.get(child) is some(found) and any origin in found {
    not (origin is :parent(parent) and region.get(parent) == true)
  }
}

spec fn is_between(group: Group, region: [Bool], spelling: Int) -> Bool {
  region.get(spelling) == true and not group.has(spelling)
}

// Of the spellings between the group and the region's edge, the set has each that's an entrance,
// or that a tight link from one of its members leads to.
spec fn is_settled(
  tight: TightLinks,
  group: Group,
  region: [Bool],
  origins: [List<Origin>],
  set: Subset,
) -> Bool {
  every child in 0..origins.size {
    if is_between(group, region, child) {
      (if is_entrance(region, origins, child) { set.has(child) })
        and every parent in 0..origins.size {
          if set.has(parent) and leads(tight.children, parent, child) { set.has(child) }
        }
    }
  }
}

// The flagged spellings are the least such set.
spec fn is_approach(
  tight: TightLinks,
  group: Group,
  region: [Bool],
  origins: [List<Origin>],
  flags: [Bool],
) -> Bool {
  is_settled(tight, group, region, origins, Subset { flags })
    and (every spelling, is_flagged in flags {
      if is_flagged { is_between(group, region, spelling) }
    })
    and every set: Subset {
      if is_settled(tight, group, region, origins, set) {
        every spelling, is_flagged in flags {
          if is_flagged { set.has(spelling) }
        }
      }
    }
}

spec fn is_extended(
  before: [Origin],
  after: [Origin],
  tight: TightLinks,
  group: Group,
  is_reached: [Bool],
  child: Int,
) -> Bool {
  every origin: Origin {
    after.has(origin)
      == (before.has(origin)
        or (group.has(child)
          and origin is :parent(parent)
          and is_reached.get(parent) == true
          and leads(tight.parents, child, parent)))
  }
}

// The groups that a tight tree enters only once, with each after those that are inside it.
spec fn is_layered(contracted: Contraction, groups: [Group]) -> Bool {
  contracted.is_complete()
    and (every group in groups {
      contracted.groups.has(group) and (group.toll > 0 or is_single(group))
    })
    and (every group in contracted.groups {
      if group.toll > 0 { groups.has(group) }
    })
    and (every spelling in 0..contracted.slack.rows.size {
      any group in groups { is_single(group) and group.entry.child == spelling }
    })
    and is_inner_first(groups)
}

spec fn is_single(group: Group) -> Bool {
  every spelling, is_member in group.members { is_member == (spelling == group.entry.child) }
}

spec fn is_inner_first(groups: [Group]) -> Bool {
  every outer in 0..groups.size {
    every inner in 0..outer { keeps_whole(groups[outer].members, groups[inner]) }
  }
}

// The first group that a spelling is in is the spelling alone.
proof fn has_own_group(groups: [Group], count: Int, index: Int, spelling: Int) {
  require contraction.is_nested(groups, count)
    and 0 <= index < groups.size
    and groups[index].has(spelling)
  claim any group in groups { is_single(group) and group.entry.child == spelling }
  decreases index

  inner = contraction.last_around(groups[..index], spelling)
  if inner >= 0 { has_own_group(groups, count, inner, spelling) }
}

proof fn filter_keeps_layers(contracted: Contraction, groups: [Group]) {
  require contracted.is_complete() and groups == contracted.groups.filter(is_entered_once)
  claim is_layered(contracted, groups)

  all = contracted.groups
  count = contracted.slack.rows.size

  prove every spelling in 0..count {
    any group in groups { is_single(group) and group.entry.child == spelling }
  } by {
    has_own_group(all, count, contraction.last_around(all, spelling), spelling)
  }
}

// Some tree is tight, so the tight trees are the cheapest.
proof fn cheapest_trees_are_tight(priced: Prices, contracted: Contraction) {
  require priced.is_square() and contracted == contract(priced)
  claim every tree: Tree {
    priced.is_cheapest(tree) == contracted.is_tight(tree.origins)
  }

  prove contracted.is_tight(expand(contracted).origins)
}

// One pass of the search, which settles the group at `index`.
spec data Step {
  contracted: Contraction,
  tight: TightLinks,
  groups: List<Group>,
  index: Int,
  region: List<Bool>,
  is_reached: List<Bool>,
  before: List<List<Origin>>,  // The origins that were found in the earlier passes.
} where 0 <= index < groups.size

spec fn Step.group(self) -> Group { @groups[@index] }

spec fn Step.is_valid(self) -> Bool {
  count = @contracted.slack.rows.size
  @before.size == count
    and @region.size == count
    and @is_reached.size == count
    and is_layered(@contracted, @groups)
    and @tight.is_of(@contracted.slack)
    and is_region(@groups, @index, @region)
    and is_approach(@tight, @group(), @region, @before, @is_reached)
}

spec fn Step.gives(self, after: [List<Origin>]) -> Bool {
  after.size == @before.size and every child, found in after {
    is_extended(@before[child], found, @tight, @group(), @is_reached, child)
  }
}
