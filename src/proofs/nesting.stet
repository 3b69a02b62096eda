// How a contraction's groups fit together.
part of contraction

pub spec fn Group.has(self, spelling: Int) -> Bool { @members.get(spelling) == true }

pub spec fn Group.has_parent(self, origin: Origin) -> Bool {
  origin is :parent(parent) and @has(parent)
}

// The link leads to a member, from a coinage or from a spelling that isn't one.
pub spec fn Group.is_way_in(self, link: Link) -> Bool {
  @has(link.child) and if link.origin is :parent(parent) { @members.get(parent) == false }
}

// The position of the last group that has the spelling, and so the outermost, or else -1.
pub spec fn last_around(groups: [Group], spelling: Int) -> Int {
  claim -1 <= result < groups.size
  claim result < 0 or groups[result].has(spelling)
  claim every index in result + 1..groups.size { not groups[index].has(spelling) }

  last = groups.last() else return -1
  if last.has(spelling) {
    groups.size - 1
  } else {
    last_around(groups[..groups.size - 1], spelling)
  }
}

// Where the entry of the spelling's outermost group comes from.
pub spec fn way_back(groups: [Group], spelling: Int) -> Origin {
  index = last_around(groups, spelling)
  if index < 0 { :coinage } else { groups[index].entry.origin }
}

// The set has a member, and the way back from any member leads to another.
pub spec fn is_loop(groups: [Group], set: Subset) -> Bool {
  (any spelling in 0..set.flags.size { set.has(spelling) })
    and every spelling in 0..set.flags.size {
      if set.has(spelling) { set.has_parent(way_back(groups, spelling)) }
    }
}

// The set has a spelling whose outermost group is the one at `index`.
pub spec fn visits(groups: [Group], set: Subset, index: Int) -> Bool {
  any spelling in 0..set.flags.size { set.has(spelling) and last_around(groups, spelling) == index }
}

spec fn meets(set: Subset, members: [Bool]) -> Bool {
  any spelling, is_member in members { is_member and set.has(spelling) }
}

// The members are one spelling that's in no group yet.
pub spec fn is_new_spelling(earlier: [Group], members: [Bool]) -> Bool {
  every one in 0..members.size {
    if members[one] {
      last_around(earlier, one) < 0 and every other in 0..members.size {
        if members[other] { other == one }
      }
    }
  }
}

// The members are those of some outermost groups, whose entries form a single cycle.
pub spec fn is_cycle(earlier: [Group], members: [Bool]) -> Bool {
  (every spelling in 0..members.size {
    if members[spelling] {
      way_back(earlier, spelling) is :parent(parent) and members.get(parent) == true
    }
  })
    and every set: Subset {
      if is_loop(earlier, set) {
        every spelling in 0..members.size {
          if members[spelling] { visits(earlier, set, last_around(earlier, spelling)) }
        }
      }
    }
}

// The members include all of the group or none of it.
pub spec fn keeps_whole(members: [Bool], group: Group) -> Bool {
  every one in 0..members.size {
    every other in 0..members.size {
      if group.has(one) and group.has(other) and members[one] { members[other] }
    }
  }
}

pub spec fn can_follow(earlier: [Group], members: [Bool]) -> Bool {
  (every group in earlier { keeps_whole(members, group) })
    and (is_new_spelling(earlier, members) or is_cycle(earlier, members))
}

pub spec fn is_nested(groups: [Group], count: Int) -> Bool {
  every index, group in groups {
    group.members.size == count
      and group.is_way_in(group.entry)
      and can_follow(groups[..index], group.members)
  }
}

pub spec fn has_tight_entries(groups: [Group], slack: Prices) -> Bool {
  every group in groups { slack.offer(group.entry.child, group.entry.origin) == 0 }
}

// Each spelling is in a group, and no cycle is left to merge.
pub spec fn Contraction.is_complete(self) -> Bool {
  @slack.is_square()
    and is_nested(@groups, @slack.rows.size)
    and has_tight_entries(@groups, @slack)
    and (every spelling in 0..@slack.rows.size { last_around(@groups, spelling) >= 0 })
    and every set: Subset { not is_loop(@groups, set) }
}

spec fn tracks_outermost(outermost: [Size?], groups: [Group]) -> Bool {
  every spelling, found in outermost {
    if found is some(index) {
      last_around(groups, spelling) == index
    } else {
      last_around(groups, spelling) < 0
    }
  }
}

// Two members of a group have the same outermost group, among the first `end`.
pub proof fn share_outermost(
  groups: [Group],
  count: Int,
  end: Int,
  index: Int,
  one: Int,
  other: Int,
) {
  require is_nested(groups, count) and 0 <= index < end <= groups.size
  require groups[index].has(one) and groups[index].has(other)
  claim last_around(groups[..end], one) == last_around(groups[..end], other)
}

// Any loop that's left goes through the new group.
proof fn add_group(earlier: [Group], group: Group, groups: [Group], count: Int) {
  require groups == earlier + [group]
  require is_nested(earlier, count) and can_follow(earlier, group.members)
  require group.members.size == count and group.is_way_in(group.entry)
  require every set: Subset {
    if is_loop(earlier, set) { meets(set, group.members) }
  }

  claim is_nested(groups, count)
  claim every spelling in 0..count {
    last_around(groups, spelling)
      == if group.has(spelling) { earlier.size } else { last_around(earlier, spelling) }
  }

  claim every set: Subset {
    if is_loop(groups, set) { visits(groups, set, earlier.size) }
  }
}

// The groups that the way back from the newest goes round can be merged.
proof fn cycle_can_follow(groups: [Group], is_on_cycle: [Bool], members: [Bool]) {
  require is_nested(groups, members.size) and is_on_cycle.size == groups.size
  require groups.size > 0 and is_on_cycle[groups.size - 1]
  require every spelling, is_member in members {
    is_member == (last_around(groups, spelling) >= 0 and is_on_cycle[last_around(groups, spelling)])
  }

  require every index, is_on in is_on_cycle {
    if is_on {
      groups[index].entry.origin is :parent(parent)
        and last_around(groups, parent) >= 0
        and is_on_cycle[last_around(groups, parent)]
    }
  }

  require every set: Subset {
    if is_loop(groups, set) {
      every index, is_on in is_on_cycle {
        if is_on { visits(groups, set, index) }
      }
    }
  }

  claim can_follow(groups, members)
  claim members.count(is_member => not is_member)
    < groups[groups.size - 1].members.count(is_member => not is_member)

  prove every index, group in groups { keeps_whole(members, group) } by {
    prove every one in 0..members.size {
      every other in 0..members.size {
        if group.has(one) and group.has(other) and members[one] { members[other] }
      }
    } by {
      share_outermost(groups, members.size, groups.size, index, one, other)
    }
  }
}
