// Why no tree costs less than the tolls.
part of contraction

// Every tree is still allowed, and has become cheaper by at least `tolls`.
spec fn is_charged(before: Prices, after: Prices, tolls: Int) -> Bool {
  every tree: Tree {
    if before.allows(tree) {
      after.allows(tree) and before.cost(tree) >= tolls + after.cost(tree)
    }
  }
}

// No link from outside the group costs less than `toll`.
spec fn can_pay(row: Row, members: [Bool], toll: Int) -> Bool {
  row.coinage >= toll and every parent, offer in row.parents {
    if members.get(parent) != true and offer is some(price) { price >= toll }
  }
}

// The links from outside the group have become cheaper by `toll`, and nothing else has changed.
spec fn is_discounted(before: Row, after: Row, members: [Bool], toll: Int) -> Bool {
  every origin: Origin {
    if before.price(origin) is some(price) {
      after.price(origin) is some(left)
        and left == price - (if is_outside(members, origin) { toll } else { 0 })
    } else {
      after.price(origin) is none
    }
  }
}

// The same, for each member's row. The other rows haven't changed.
spec fn is_tolled(before: Prices, after: Prices, members: [Bool], toll: Int) -> Bool {
  after.rows.size == before.rows.size and every child, row in before.rows {
    is_discounted(
      row,
      after.rows[child],
      members,
      if members.get(child) == true { toll } else { 0 },
    )
  }
}

// What `contract` knows between one group and the next.
spec fn is_under_way(priced: Prices, groups: [Group], slack: Prices, outermost: [Size?]) -> Bool {
  slack.rows.size == priced.rows.size
    and slack.is_square()
    and is_charged(priced, slack, groups.sum(group => group.toll))
    and is_nested(groups, priced.rows.size)
    and has_tight_entries(groups, slack)
    and outermost.size == priced.rows.size
    and tracks_outermost(outermost, groups)
}

proof fn add_toll(priced: Prices, earlier: [Group], before: Prices, group: Group, after: Prices) {
  require is_charged(priced, before, earlier.sum(other => other.toll))
  require has_tight_entries(earlier, before)
  require is_tolled(before, after, group.members, group.toll) and group.is_way_in(group.entry)
  require before.offer(group.entry.child, group.entry.origin) == group.toll
  claim is_charged(priced, after, (earlier + [group]).sum(other => other.toll))
  claim has_tight_entries(earlier + [group], after)

  prove every tree: Tree {
    if before.allows(tree) {
      after.allows(tree) and before.cost(tree) >= group.toll + after.cost(tree)
    }
  } by {
    tree_pays_toll(before, after, group.members, group.toll, group.entry.child, tree)
  }
}

// Follows a member's ancestors to one whose origin is outside the group.
spec fn entrant(tree: Tree, members: [Bool], member: Int) -> Int {
  require 0 <= member < tree.origins.size and members.get(member) == true
  claim 0 <= result < tree.origins.size and members.get(result) == true
  claim is_outside(members, tree.origins[result])
  decreases tree.generations[member]

  if tree.origins[member] is :parent(parent) and members.get(parent) == true {
    entrant(tree, members, parent)
  } else {
    member
  }
}

// A tree enters the group somewhere, so discounting every way in takes the toll off its cost.
proof fn tree_pays_toll(
  before: Prices,
  after: Prices,
  members: [Bool],
  toll: Int,
  member: Int,
  tree: Tree,
) {
  require toll >= 0 and is_tolled(before, after, members, toll)
  require 0 <= member < before.rows.size and members.get(member) == true
  require before.allows(tree)
  claim after.allows(tree) and before.cost(tree) >= toll + after.cost(tree)

  payer = entrant(tree, members, member)
  one_pays_toll(before, after, tree, toll, payer, before.rows.size)
}

// If no link has become dearer, and one is cheaper by the toll, then so is their sum.
proof fn one_pays_toll(
  before: Prices,
  after: Prices,
  tree: Tree,
  toll: Int,
  payer: Int,
  count: Int,
) {
  require payer >= 0
  require every child in 0..count {
    (before.paid(tree, child) else 0)
      >= (after.paid(tree, child) else 0) + (if child == payer { toll } else { 0 })
  }

  claim range_list(0, count).sum(child => before.paid(tree, child) else 0)
    >= range_list(0, count).sum(child => after.paid(tree, child) else 0)
      + (if payer < count { toll } else { 0 })

  if count > 0 { one_pays_toll(before, after, tree, toll, payer, count - 1) }
}

proof fn cost_is_not_negative(priced: Prices, tree: Tree) { claim priced.cost(tree) >= 0 }
