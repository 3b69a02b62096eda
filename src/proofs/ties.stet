// What each step of the search for ties does.
part of ties

spec fn TightLinks.is_valid(self, count: Int) -> Bool {
  @parents.size == count and @children.size == count and is_valid(@parents) and is_valid(@children)
}

spec fn TightLinks.is_of(self, slack: Prices) -> Bool {
  every child in 0..slack.rows.size {
    every parent in 0..slack.rows.size {
      leads(@parents, child, parent) == (slack.offer(child, :parent(parent)) == 0)
        and leads(@children, parent, child) == (slack.offer(child, :parent(parent)) == 0)
    }
  }
}

// The region is the first later group that has this one's entry, or everything if there's none.
spec fn is_region(groups: [Group], index: Int, region: [Bool]) -> Bool {
  groups.get(index) is some(group) and any next in index + 1..groups.size + 1 {
    (every between in index + 1..next { not groups[between].has(group.entry.child) })
      and if next < groups.size {
        groups[next].has(group.entry.child) and region == groups[next].members
      } else {
        every is_member in region { is_member }
      }
  }
}

spec fn is_entrance(region: [Bool], origins: [List<Origin>], child: Int) -> Bool {
  region.get(child) == true and origins.get(child) is some(found) and any origin in found {
    not (origin is :parent(parent) and region.get(parent) == true)
  }
}

spec fn is_between(group: Group, region: [Bool], spelling: Int) -> Bool {
  region.get(spelling) == true and not group.has(spelling)
}

// Of the spellings between the group and the region's edge, the set has each that's an entrance,
// or that a tight link from one of its members leads to.
spec fn is_settled(
  tight: TightLinks,
  group: Group,
  region: [Bool],
  origins: [List<Origin>],
  set: Subset,
) -> Bool {
  every child in 0..origins.size {
    if is_between(group, region, child) {
      (if is_entrance(region, origins, child) { set.has(child) })
        and every parent in 0..origins.size {
          if set.has(parent) and leads(tight.children, parent, child) { set.has(child) }
        }
    }
  }
}

// The flagged spellings are the least such set.
spec fn is_approach(
  tight: TightLinks,
  group: Group,
  region: [Bool],
  origins: [List<Origin>],
  flags: [Bool],
) -> Bool {
  is_settled(tight, group, region, origins, Subset { flags })
    and (every spelling, is_flagged in flags {
      if is_flagged { is_between(group, region, spelling) }
    })
    and every set: Subset {
      if is_settled(tight, group, region, origins, set) {
        every spelling, is_flagged in flags {
          if is_flagged { set.has(spelling) }
        }
      }
    }
}

spec fn is_extended(
  before: [Origin],
  after: [Origin],
  tight: TightLinks,
  group: Group,
  is_reached: [Bool],
  child: Int,
) -> Bool {
  every origin: Origin {
    after.has(origin)
      == (before.has(origin)
        or (group.has(child)
          and origin is :parent(parent)
          and is_reached.get(parent) == true
          and leads(tight.parents, child, parent)))
  }
}
