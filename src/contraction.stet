// The first half of the Chu-Liu/Edmonds algorithm, which merges cycles of cheap links into groups.
//
// Any tree has to enter any group of spellings at least once, by a coinage or from a parent outside
// it. So it pays at least the price of the cheapest way in, which is the group's *toll*. That's
// taken off every way in, and what's left of a link's price is its *slack*.
part proofs/contraction

import ./prices { Price, Prices, Row }
import ./trees { Origin, Tree }

pub data Link { child: Size, origin: Origin }

pub data Group {
  members: List<Bool>,  // For each spelling, whether it's in the group.
  entry: Link,          // The cheapest way in.
  toll: Price,
}

// A group is one spelling, or a cycle of groups that come before it in the list.
pub data Contraction { groups: List<Group>, slack: Prices }

pub fn is_outside(members: [Bool], origin: Origin) -> Bool {
  match origin {
    :coinage => true
    :parent(parent) => members.get(parent) != true
  }
}

pub fn contract(priced: Prices) -> Contraction {
  // No tree costs less than the tolls.
  claim every tree: Tree {
    if priced.allows(tree) { priced.cost(tree) >= result.groups.sum(group => group.toll) }
  } by {
    cost_is_not_negative(result.slack, tree)
  }

  var groups = List<Group>(), slack = priced
  var outermost: List<Size?> = List.filled(priced.rows.size, none)
  for spelling in 0..priced.rows.size {
    invariant is_charged(priced, slack, groups.sum(group => group.toll))

    var members = List.filled_by(priced.rows.size, other => other == spelling)
    loop {
      for member, is_member in members {
        if is_member { outermost[member] = groups.size }
      }

      groups.push(charge_toll(edit slack, members))
      members = cycle_through(groups.size - 1, groups, outermost) else break
    }
  }

  Contraction { groups, slack }
}

// Follows the entries back from the newest group. If they lead round to it, this returns all the
// spellings on the way. There can be no other cycle, as each is merged when it closes.
fn cycle_through(newest: Size, groups: [Group], outermost: [Size?]) -> List<Bool>? {
  var is_on_cycle = List.filled(groups.size, false), current = newest
  while not is_on_cycle[current] {
    is_on_cycle[current] = true
    :parent(parent) = groups[current].entry.origin else return none
    current = try outermost[parent]
  }

  outermost.map(group => group is some(index) and is_on_cycle[index])
}

fn charge_toll(edit slack: Prices, members: [Bool]) -> Group {
  claim is_charged(old slack, slack, result.toll)

  (entry, toll) = cheapest_entry(slack, members)
  for child in 0..slack.rows.size {
    if members[child] { discount(edit slack.rows[child], members, toll) }
  }

  prove every tree: Tree {
    if (old slack).allows(tree) {
      slack.allows(tree) and (old slack).cost(tree) >= toll + slack.cost(tree)
    }
  } by {
    tree_pays_toll(old slack, slack, members, toll, entry.child, tree)
  }

  Group { members, entry, toll }
}

fn cheapest_entry(slack: Prices, members: [Bool]) -> (Link, Price) {
  claim result.0.child < slack.rows.size and members.get(result.0.child) == true

  first = members.find(true) else panic("a group has a member")
  var entry = Link { child: first, origin: :coinage }, toll = slack.rows[first].coinage
  for child, row in slack.rows {
    if not members[child] { continue }
    (origin, price) = cheapest_outside(row, members)
    if price < toll {
      entry = Link { child, origin }
      toll = price
    }
  }

  (entry, toll)
}

fn cheapest_outside(row: Row, members: [Bool]) -> (Origin, Price) {
  var origin = Origin.coinage, lowest = row.coinage
  for parent, offer in row.parents {
    if not members[parent] and offer is some(price) and price < lowest {
      origin = :parent(parent)
      lowest = price
    }
  }

  (origin, lowest)
}

fn discount(edit row: Row, members: [Bool], toll: Price) {
  claim is_discounted(old row, row, members, toll)

  row.coinage -= toll
  for parent in 0..row.parents.size {
    if not members[parent] and row.parents[parent] is some(price) {
      row.parents[parent] = price - toll
    }
  }
}
