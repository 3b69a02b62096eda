// How to turn one tight tree into another, by entering a group with a different link and expanding
// the group again.
part of ties

// The spelling, or one of its ancestors, is in the group.
spec fn descends(tree: Tree, group: Group, spelling: Int) -> Bool {
  require 0 <= spelling < tree.origins.size
  decreases tree.generations[spelling]

  group.has(spelling)
    or (tree.origins[spelling] is :parent(parent) and descends(tree, group, parent))
}

// In `tree`, the group at `index` is to be entered by `link`.
spec data Graft { contracted: Contraction, groups: List<Group>, index: Int, link: Link, tree: Tree }
  where 0 <= index < groups.size

spec fn Graft.group(self) -> Group { @groups[@index] }

// The link is tight, closes no cycle, and doesn't enter any larger group a second time.
spec fn Graft.is_valid(self) -> Bool {
  is_layered(@contracted, @groups)
    and @contracted.is_tight(@tree.origins)
    and @group().is_way_in(@link)
    and @contracted.slack.offer(@link.child, @link.origin) == 0
    and (if @link.origin is :parent(parent) {
      parent < @tree.origins.size and not descends(@tree, @group(), parent)
    })
    and every outer in @index + 1..@groups.size {
      if @groups[outer].has(@link.child) { @groups[outer].has_parent(@link.origin) }
    }
}

// Where the group is among all of the contraction's.
spec fn Graft.position(self) -> Int { @contracted.groups.find(@group()) else 0 }

spec fn Graft.gives(self, origins: [Origin]) -> Bool {
  origins.size == @tree.origins.size
    and is_expanded(@contracted.groups, @position(), @link, origins)
    and @contracted.groups[@position()] == @group()
    and every child, origin in origins { @group().has(child) or origin == @tree.origins[child] }
}

// A trap would have to have the new link, as the old tree has none.
proof fn trap_has_graft(graft: Graft, origins: [Origin], trap: Subset, member: Int) {
  require graft.gives(origins) and is_trap(origins, trap)
  require 0 <= member < origins.size and trap.has(member)
  claim trap.has(graft.link.child) and descends(graft.tree, graft.group(), member)
  decreases graft.tree.generations[member]

  if graft.group().has(member) {
    expansion.trap_has_entrant(
      graft.contracted.groups,
      graft.position(),
      graft.link,
      origins,
      trap,
      member,
    )
  } else if origins[member] is :parent(parent) {
    trap_has_graft(graft, origins, trap, parent)
  }
}

proof fn graft_has_no_trap(graft: Graft, origins: [Origin], trap: Subset, member: Int) {
  require graft.is_valid() and graft.gives(origins) and is_trap(origins, trap)
  require 0 <= member < origins.size
  claim not trap.has(member)

  if trap.has(member) {
    trap_has_graft(graft, origins, trap, member)
    expansion.link_is_kept(graft.contracted.groups, graft.position(), graft.link)

    // So the trap has the link's parent too, which would then descend from the group.
    if graft.link.origin is :parent(parent) { trap_has_graft(graft, origins, trap, parent) }
  }
}

// Another group is apart from the grafted one, inside it or around it.
proof fn graft_pays_once(graft: Graft, origins: [Origin], other: Int) {
  spec all = graft.contracted.groups

  require graft.is_valid() and graft.gives(origins)
  require 0 <= other < all.size and all[other].toll > 0

  claim all[other].has_one_entrant(origins)

  (group, position) = (graft.group(), graft.position())
  prove all[other].has_one_entrant(graft.tree.origins)
  if range_list(0, origins.size)
        .first_where(spelling => group.has(spelling) and all[other].has(spelling))
      is some(member) {
    if other <= position {
      expansion.inner_has_one_entrant(all, position, graft.link, origins, other, member)
    } else {
      prove every child in 0..origins.size {
        if group.has(child) and all[other].has_entrant(origins, child) {
          child == graft.link.child and not all[other].has_parent(graft.link.origin)
        }
      } by {
        expansion.member_stays_inside(all, position, graft.link, origins, child)
      }

      if graft.groups.find(all[other]) is some(index) and index < graft.index {
        prove keeps_whole(group.members, graft.groups[index])
      }
    }
  }
}

proof fn graft_is_a_tight_tree(graft: Graft, origins: [Origin]) {
  require graft.is_valid() and graft.gives(origins)
  claim graft.contracted.is_tight(origins) and is_acyclic(origins)
  claim origins[graft.link.child] == graft.link.origin

  all = graft.contracted.groups
  expansion.link_is_kept(all, graft.position(), graft.link)
  prove every child, origin in origins { graft.contracted.slack.offer(child, origin) == 0 } by {
    if graft.group().has(child) {
      expansion.member_stays_inside(all, graft.position(), graft.link, origins, child)
    }
  }

  prove every other, group in all {
    if group.toll > 0 { group.has_one_entrant(origins) }
  } by {
    graft_pays_once(graft, origins, other)
  }

  prove every trap: Subset {
    every member in 0..origins.size {
      if is_trap(origins, trap) { not trap.has(member) }
    }
  } by {
    graft_has_no_trap(graft, origins, trap, member)
  }
}

// The tree after the graft.
spec fn Graft.apply(self) -> Tree {
  opaque

  require @is_valid()
  claim @contracted.is_tight(result.origins)
  claim result.origins.get(@link.child) == @link.origin
  claim every child, origin in result.origins {
    @group().has(child) or origin == @tree.origins[child]
  }

  origins = range_list(0, @tree.origins.size).map(child => if @group().has(child) {
    origin_within(@contracted.groups, @position(), @link, child)
  } else {
    @tree.origins[child]
  })

  prove @gives(origins)
  proof graft_is_a_tight_tree(self, origins)
  Tree.of(origins) else @tree
}
