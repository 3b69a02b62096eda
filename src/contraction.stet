// The first half of the Chu-Liu/Edmonds algorithm, which merges cycles of cheap links into groups.
//
// Any tree has to enter any group of spellings at least once, by a coinage or from a parent outside
// it. So it pays at least the price of the cheapest way in, which is the group's *toll*. That's
// taken off every way in, and what's left of a link's price is its *slack*.
part proofs/contraction, proofs/nesting

import ./prices { Price, Prices, Row }
import ./trees { Origin, Subset, Tree }

pub data Link { child: Size, origin: Origin }

pub data Group {
  members: List<Bool>,  // For each spelling, whether it's in the group.
  entry: Link,          // The cheapest way in.
  toll: Price,
}

// A group is one spelling, or a cycle of groups that come before it in the list.
pub data Contraction { groups: List<Group>, slack: Prices }

pub fn is_outside(members: [Bool], origin: Origin) -> Bool {
  match origin {
    :coinage => true
    :parent(parent) => members.get(parent) != true
  }
}

pub spec fn Contraction.tolls(self) -> Int { @groups.sum(group => group.toll) }

// No link has any slack, and no toll is paid twice.
pub spec fn Contraction.is_tight(self, origins: [Origin]) -> Bool {
  origins.size == @slack.rows.size
    and (every child, origin in origins { @slack.offer(child, origin) == 0 })
    and pays_once(@groups, origins)
}

pub spec fn pays_once(groups: [Group], origins: [Origin]) -> Bool {
  every group in groups { group.toll == 0 or group.has_one_entrant(origins) }
}

pub spec fn Group.has_one_entrant(self, origins: [Origin]) -> Bool {
  every one in 0..origins.size {
    every other in 0..origins.size {
      if @has_entrant(origins, one) and @has_entrant(origins, other) { one == other }
    }
  }
}

// An *entrant* is a member whose origin is outside the group.
pub spec fn Group.has_entrant(self, origins: [Origin], child: Int) -> Bool {
  @has(child) and origins.get(child) is some(origin) and not @has_parent(origin)
}

pub fn contract(priced: Prices) -> Contraction {
  proved require priced.is_square() and priced.is_rooted()
  claim never panics
  claim terminates
  claim result.slack.rows.size == priced.rows.size and result.is_complete()

  // No tree costs less than the tolls, and the tight ones are those that cost no more.
  claim every tree: Tree {
    if priced.allows(tree) { priced.cost(tree) >= result.tolls() }
  } by {
    cost_is_slack(result.slack, tree, priced.rows.size)
  }

  claim every tree: Tree {
    result.is_tight(tree.origins) == (priced.allows(tree) and priced.cost(tree) == result.tolls())
  } by {
    cost_is_slack(result.slack, tree, priced.rows.size)
  }

  var groups = List<Group>(), slack = priced
  var outermost: List<Size?> = List.filled(priced.rows.size, none)
  for spelling in 0..priced.rows.size {
    invariant is_under_way(priced, groups, slack, outermost)
    invariant every other in 0..priced.rows.size {
      (last_around(groups, other) >= 0) == (other < spelling)
    }

    invariant every set: Subset { not is_loop(groups, set) }

    var members = List.filled_by(priced.rows.size, other => other == spelling)
    loop {
      invariant is_under_way(priced, groups, slack, outermost)
      invariant members.size == priced.rows.size
        and members[spelling]
        and can_follow(groups, members)
      invariant every other in 0..priced.rows.size {
        (last_around(groups, other) >= 0 or members[other]) == (other <= spelling)
      }

      invariant every set: Subset {
        if is_loop(groups, set) { meets(set, members) }
      }

      decreases members.count(is_member => not is_member)

      spec (earlier, before) = (groups, slack)
      for member, is_member in members {
        if is_member { outermost[member] = groups.size }
      }

      groups.push(charge_toll(edit slack, members))
      proof {
        add_group(earlier, groups[earlier.size], groups, priced.rows.size)
        add_toll(priced, earlier, before, groups[earlier.size], slack)
      }

      members = cycle_through(groups.size - 1, groups, outermost) else break
    }
  }

  Contraction { groups, slack }
}

// Follows the entries back from the newest group. If they lead round to it, this returns all the
// spellings on the way. There can be no other cycle, as each is merged when it closes.
fn cycle_through(newest: Size, groups: [Group], outermost: [Size?]) -> List<Bool>? {
  proved require newest == groups.size - 1
  proved require is_nested(groups, outermost.size) and tracks_outermost(outermost, groups)
  proved require every set: Subset {
    if is_loop(groups, set) { visits(groups, set, newest) }
  }

  claim if result is some(members) {
    members.size == outermost.size
      and can_follow(groups, members)
      and every spelling, is_member in members {
        (if is_member { last_around(groups, spelling) >= 0 })
          and (if groups[newest].has(spelling) { is_member })
      }
  }

  claim if result is some(members) {
    members.count(is_member => not is_member)
      < groups[newest].members.count(is_member => not is_member)
  }

  claim every set: Subset {
    if is_loop(groups, set) { result is some(members) and meets(set, members) }
  }

  claim never panics
  claim terminates

  var is_on_cycle = List.filled(groups.size, false), current = newest
  while not is_on_cycle[current] {
    invariant every index, is_on in is_on_cycle {
      if is_on {
        groups[index].entry.origin is :parent(parent)
          and last_around(groups, parent) >= 0
          and (last_around(groups, parent) == current or is_on_cycle[last_around(groups, parent)])
      }
    }

    // Any loop goes through each group that's been followed so far.
    invariant every set: Subset {
      if is_loop(groups, set) {
        visits(groups, set, current) and every index, is_on in is_on_cycle {
          if is_on { visits(groups, set, index) }
        }
      }
    }

    decreases is_on_cycle.count(is_on => not is_on)

    is_on_cycle[current] = true
    :parent(parent) = groups[current].entry.origin else return none
    current = try outermost[parent]
  }

  members = outermost.map(group => group is some(index) and is_on_cycle[index])
  proof cycle_can_follow(groups, is_on_cycle, members)
  members
}

fn charge_toll(edit slack: Prices, members: [Bool]) -> Group {
  proved require slack.is_square() and members.size == slack.rows.size and members.has(true)
  proved require slack.is_rooted()
  claim is_tolled(old slack, slack, members, result.toll)
    and slack.is_square()
    and slack.is_rooted()
  claim result.members == members and result.is_way_in(result.entry)
  claim (old slack).offer(result.entry.child, result.entry.origin) == result.toll
  claim never panics

  (entry, toll) = cheapest_entry(slack, members)
  for child in 0..slack.rows.size {
    invariant every done in 0..slack.rows.size {
      if done < child and members[done] {
        is_discounted(old slack.rows[done], slack.rows[done], members, toll)
      } else {
        slack.rows[done] == old slack.rows[done]
      }
    }

    if members[child] { discount(edit slack.rows[child], members, toll) }
  }

  Group { members, entry, toll }
}

fn cheapest_entry(slack: Prices, members: [Bool]) -> (Link, Price) {
  proved require slack.is_square() and members.size == slack.rows.size and members.has(true)
  proved require slack.is_rooted()
  claim result.0.child < slack.rows.size and members.get(result.0.child) == true
  claim is_outside(members, result.0.origin)
  claim slack.offer(result.0.child, result.0.origin) == result.1
  claim every child, row in slack.rows {
    if members[child] { can_pay(row, members, result.1) }
  }

  claim never panics

  var best: (Link, Price)? = none
  for child, row in slack.rows {
    invariant every done in 0..child {
      if members[done] {
        if best is some((_, toll)) {
          can_pay(slack.rows[done], members, toll)
        } else {
          is_cut_off(slack.rows[done], members)
        }
      }
    }

    if not members[child] { continue }
    (origin, price) = cheapest_outside(row, members) else continue
    if best is some((_, toll)) and toll <= price { continue }
    best = (Link { child, origin }, price)
  }

  prove slack.has_way_into(Subset { flags: members })
  best else panic("each group has a way in")
}

fn cheapest_outside(row: Row, members: [Bool]) -> (Origin, Price)? {
  proved require row.parents.size == members.size
  claim if result is some((origin, price)) {
    is_outside(members, origin) and row.price(origin) == price and can_pay(row, members, price)
  } else {
    is_cut_off(row, members)
  }

  claim never panics

  var origin = Origin.coinage, lowest = row.coinage
  for parent, offer in row.parents {
    if members[parent] { continue }
    price = offer else continue
    if lowest is some(best) and best <= price { continue }
    origin = :parent(parent)
    lowest = price
  }

  (origin, try lowest)
}

fn discount(edit row: Row, members: [Bool], toll: Price) {
  proved require row.parents.size == members.size and can_pay(row, members, toll)
  claim is_discounted(old row, row, members, toll) and row.parents.size == members.size
  claim never panics

  if row.coinage is some(price) { row.coinage = price - toll }
  for parent in 0..row.parents.size {
    if not members[parent] and row.parents[parent] is some(price) {
      row.parents[parent] = price - toll
    }
  }
}
