// Why no tree costs less than the tolls, and which trees cost just that.
part of contraction

// The same trees are allowed, and each has become cheaper by the tolls, or by more if it paid one
// of them twice.
spec fn is_charged(before: Prices, after: Prices, groups: [Group]) -> Bool {
  tolls = groups.sum(group => group.toll)
  every tree: Tree {
    before.allows(tree) == after.allows(tree)
      and if before.allows(tree) {
        before.cost(tree) >= tolls + after.cost(tree)
          and (before.cost(tree) == tolls + after.cost(tree)) == pays_once(groups, tree.origins)
      }
  }
}

// No link from outside the group costs less than `toll`.
spec fn can_pay(row: Row, members: [Bool], toll: Int) -> Bool {
  (if row.coinage is some(price) { price >= toll }) and every parent, offer in row.parents {
    if members.get(parent) != true and offer is some(price) { price >= toll }
  }
}

// No link from outside the group has a price.
spec fn is_cut_off(row: Row, members: [Bool]) -> Bool {
  row.coinage is none and every parent, offer in row.parents {
    if members.get(parent) != true { offer is none }
  }
}

// The links from outside the group have become cheaper by `toll`, and nothing else has changed.
spec fn is_discounted(before: Row, after: Row, members: [Bool], toll: Int) -> Bool {
  every origin: Origin {
    if before.price(origin) is some(price) {
      after.price(origin) is some(left)
        and left == price - (if is_outside(members, origin) { toll } else { 0 })
    } else {
      after.price(origin) is none
    }
  }
}

// The same, for each member's row. The other rows haven't changed.
spec fn is_tolled(before: Prices, after: Prices, members: [Bool], toll: Int) -> Bool {
  after.rows.size == before.rows.size and every child, row in before.rows {
    is_discounted(
      row,
      after.rows[child],
      members,
      if members.get(child) == true { toll } else { 0 },
    )
  }
}

// What `contract` knows between one group and the next.
spec fn is_under_way(priced: Prices, groups: [Group], slack: Prices, outermost: [Size?]) -> Bool {
  slack.rows.size == priced.rows.size
    and slack.is_square()
    and slack.is_rooted()
    and is_charged(priced, slack, groups)
    and is_nested(groups, priced.rows.size)
    and has_tight_entries(groups, slack)
    and outermost.size == priced.rows.size
    and tracks_outermost(outermost, groups)
}

proof fn add_toll(priced: Prices, earlier: [Group], before: Prices, group: Group, after: Prices) {
  require is_charged(priced, before, earlier)
  require has_tight_entries(earlier, before)
  require is_tolled(before, after, group.members, group.toll) and group.is_way_in(group.entry)
  require before.offer(group.entry.child, group.entry.origin) == group.toll
  claim is_charged(priced, after, earlier + [group])
  claim has_tight_entries(earlier + [group], after)

  prove every tree: Tree {
    before.allows(tree) == after.allows(tree)
      and if before.allows(tree) {
        before.cost(tree) >= group.toll + after.cost(tree)
          and (before.cost(tree) == group.toll + after.cost(tree))
            == (group.toll == 0 or group.has_one_entrant(tree.origins))
      }
  } by {
    tree_pays_toll(before, after, group, tree)
  }
}

// Follows a member's ancestors to one whose origin is outside the group.
pub spec fn entrant(tree: Tree, group: Group, member: Int) -> Int {
  require 0 <= member < tree.origins.size and group.has(member)
  claim 0 <= result < tree.origins.size and group.has_entrant(tree.origins, result)
  claim tree.generations[result] <= tree.generations[member]
  decreases tree.generations[member]

  if tree.origins[member] is :parent(parent) and group.has(parent) {
    entrant(tree, group, parent)
  } else {
    member
  }
}

// A tree enters the group somewhere, so discounting every way in takes the toll off its cost.
proof fn tree_pays_toll(before: Prices, after: Prices, group: Group, tree: Tree) {
  require is_tolled(before, after, group.members, group.toll)
  require group.entry.child < before.rows.size and group.has(group.entry.child)
  claim before.allows(tree) == after.allows(tree)
  claim if before.allows(tree) {
    before.cost(tree) >= group.toll + after.cost(tree)
      and (before.cost(tree) == group.toll + after.cost(tree))
        == (group.toll == 0 or group.has_one_entrant(tree.origins))
  }

  if before.allows(tree) {
    payer = entrant(tree, group, group.entry.child)
    entrants_pay_toll(before, after, group, tree, payer, before.rows.size)
  }
}

// The same, for the first `count` spellings. `payer` is one entrant, and any other pays too.
proof fn entrants_pay_toll(
  before: Prices,
  after: Prices,
  group: Group,
  tree: Tree,
  payer: Int,
  count: Int,
) {
  spec saving = range_list(0, count).sum(child => before.paid(tree, child) else 0)
    - range_list(0, count).sum(child => after.paid(tree, child) else 0)
  spec least = if payer < count { group.toll } else { 0 }

  require payer >= 0 and group.has_entrant(tree.origins, payer)
  require every child in 0..count {
    (before.paid(tree, child) else 0)
      == (after.paid(tree, child) else 0)
        + (if group.has_entrant(tree.origins, child) { group.toll } else { 0 })
  }

  claim saving >= least
  claim (saving == least)
    == (group.toll == 0
      or every child in 0..count { child == payer or not group.has_entrant(tree.origins, child) })

  if count > 0 {
    entrants_pay_toll(before, after, group, tree, payer, count - 1)
  }
}

// No price is negative, so links only cost nothing together if each costs nothing.
proof fn cost_is_slack(slack: Prices, tree: Tree, count: Int) {
  spec cost = range_list(0, count).sum(child => slack.paid(tree, child) else 0)
  claim cost >= 0
  claim (cost == 0) == every child in 0..count { (slack.paid(tree, child) else 0) == 0 }

  if count > 0 { cost_is_slack(slack, tree, count - 1) }
}
