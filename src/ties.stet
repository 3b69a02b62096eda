// Finds every origin that a spelling has in any of the cheapest trees.
//
// A tree costs exactly the tolls if none of its links has slack, and it enters each group that has
// a toll just once. So a link into such a group is of use if it has no slack, and its parent can be
// reached without passing through the group.
part proofs/ties, proofs/grafting, proofs/no_tie_is_missed, proofs/each_tie_is_real

import ./contraction { Contraction, Group, Link, contract, is_outside, keeps_whole }
import ./expansion { expand, is_expanded, origin_within }
import ./prices { Prices, Row }
import ./reach { Links, is_valid, leads, reached, reversed }
import ./trees { Origin, Subset, Tree, is_acyclic, is_trap }

// Each spelling's list begins with its coinage, if that's in it, and has its parents in order.
pub fn cheapest_origins(priced: Prices) -> List<List<Origin>> {
  proved require priced.is_within_limits() and priced.is_rooted()
  claim result.size == priced.rows.size
  claim every tree: Tree {
    if priced.is_cheapest(tree) {
      every child, found in result { found.has(tree.origins[child]) }
    }
  }

  claim every child, found in result {
    every origin in found {
      any tree: Tree { priced.is_cheapest(tree) and tree.origins[child] == origin }
    }
  }

  claim never panics
  claim terminates

  contracted = contract(priced)
  tight = tight_links(contracted.slack)

  // Each group is settled after those around it, which say where it can be approached from.
  groups = contracted.groups.filter(is_entered_once)
  proof filter_keeps_layers(contracted, groups)
  var origins = tight_coinages(contracted.slack)
  prove every child, found in origins {
    every origin in found { is_used(contracted, child, origin) }
  } by {
    coinages_are_used(contracted, groups, child)
  }

  for index, group in reverse groups {
    invariant misses_none(contracted, groups, index, origins) and are_all_used(contracted, origins)

    region = region_around(groups, index)
    is_reached = approaches(tight, group, region, origins)
    spec step = Step { contracted, tight, groups, index, region, is_reached, before: origins }
    add_links(edit origins, tight, group, is_reached)
    proof step_misses_none(step, origins)
    proof step_adds_used_links(step, origins)
  }

  proof cheapest_trees_are_tight(priced, contracted)
  proof nothing_is_missed(contracted, groups, origins)
  origins.map(found => found.sorted_by(origin => if origin is :parent(parent) {
    parent
  } else {
    -1
  }))
}

// The alternatives to the tree's links, which are each spelling's `origins` but for its own.
pub fn other_origins(take origins: List<List<Origin>>, tree: Tree) -> List<List<Origin>> {
  proved require origins.size == tree.origins.size
  claim result.size == tree.origins.size
  claim every child, others in result {
    every origin: Origin {
      others.has(origin) == (origin != tree.origins[child] and (old origins)[child].has(origin))
    }
  }

  for child, chosen in tree.origins { origins[child].retain(origin => origin != chosen) }
  origins
}

// The links that have no slack, from each end.
data TightLinks { parents: Links, children: Links }

fn tight_links(slack: Prices) -> TightLinks {
  proved require slack.is_square() and slack.rows.size <= prices.max_spellings
  claim result.is_valid(slack.rows.size) and result.is_of(slack)
  claim never panics

  parents = slack.rows.map(row => tight_parents(row))
  TightLinks { children: reversed(parents), parents }
}

fn tight_parents(row: Row) -> List<u32> {
  proved require row.parents.size <= prices.max_spellings
  claim every parent in result { row.price(:parent(parent)) == 0 }
  claim every parent, slack in row.parents {
    if slack == 0 { result.has(u32(parent)) }
  }

  claim never panics

  var parents = List<u32>()
  for parent, slack in row.parents {
    if slack == 0 { parents.push(u32(parent)) }
  }

  parents
}

fn tight_coinages(slack: Prices) -> List<List<Origin>> {
  claim result.size == slack.rows.size
  claim every child, found in result {
    every origin: Origin {
      found.has(origin) == (origin is :coinage and slack.offer(child, origin) == 0)
    }
  }

  var origins = List.filled(slack.rows.size, List<Origin>())
  for child, row in slack.rows {
    if row.coinage == 0 { origins[child].push(:coinage) }
  }

  origins
}

// A cheapest tree may enter a cycle that has no toll as often as it likes.
fn is_entered_once(group: Group) -> Bool {
  group.toll > 0 or group.members.count(is_member => is_member) == 1
}

// The members of the next group around the one at `index`, or else all the spellings.
fn region_around(groups: [Group], index: Size) -> List<Bool> {
  proved require index < groups.size
  proved require every outer in groups {
    outer.members.size == groups[index].members.size and outer.is_way_in(outer.entry)
  }

  claim result.size == groups[index].members.size and is_region(groups, index, result)
  claim never panics

  group = groups[index]
  around = groups[index + 1..].first_where(outer => outer.members[group.entry.child])
  if around is some(outer) { outer.members } else { List.filled(group.members.size, true) }
}

// Flags the spellings that can be reached from the region's entrances, within it but not by way of
// the group.
fn approaches(
  tight: TightLinks,
  group: Group,
  region: [Bool],
  origins: [List<Origin>],
) -> List<Bool> {
  proved require tight.is_valid(origins.size)
    and group.members.size == origins.size
    and region.size == origins.size
  claim result.size == origins.size and is_approach(tight, group, region, origins, result)
  claim never panics

  is_passable =
    List.filled_by(region.size, spelling => region[spelling] and not group.members[spelling])
  reached(tight.children, entrances(region, origins), is_passable)
}

// Adds each tight link into the group from a spelling that's reached.
fn add_links(
  edit origins: List<List<Origin>>,
  tight: TightLinks,
  group: Group,
  is_reached: [Bool],
) {
  proved require tight.is_valid(origins.size)
    and group.members.size == origins.size
    and is_reached.size == origins.size
  claim origins.size == old origins.size
  claim every child, found in origins {
    is_extended(old origins[child], found, tight, group, is_reached, child)
  }

  claim never panics

  for child, is_member in group.members {
    if is_member {
      add_parents(edit origins[child], tight.parents[child], is_reached)
    }
  }
}

fn add_parents(edit found: List<Origin>, parents: [u32], is_reached: [Bool]) {
  proved require every parent in parents { parent < is_reached.size }
  claim every origin: Origin {
    found.has(origin)
      == ((old found).has(origin)
        or (origin is :parent(parent)
          and is_reached.get(parent) == true
          and any listed in parents { listed == parent }))
  }

  claim never panics

  for parent in parents {
    if is_reached[parent] { found.push(:parent(parent)) }
  }
}

// The members at which some cheapest tree enters a region.
fn entrances(region: [Bool], origins: [List<Origin>]) -> List<Size> {
  proved require region.size == origins.size
  claim every child in result { is_entrance(region, origins, child) }
  claim every child in 0..origins.size {
    if is_entrance(region, origins, child) { result.has(child) }
  }

  claim never panics

  var found = List<Size>()
  for child, options in origins {
    if region[child] and options.any(origin => is_outside(region, origin)) { found.push(child) }
  }

  found
}
