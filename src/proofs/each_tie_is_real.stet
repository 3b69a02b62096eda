// Why each link that's found is in some cheapest tree.
//
// For each spelling that's reached, there's a tight tree in which it doesn't descend from the group
// that's being settled. That tree can be grafted to enter the group from that spelling.
part of ties

spec fn is_used(contracted: Contraction, child: Int, origin: Origin) -> Bool {
  any tree: Tree {
    contracted.is_tight(tree.origins) and tree.origins.get(child) == origin
  }
}

spec fn are_all_used(contracted: Contraction, origins: [List<Origin>]) -> Bool {
  every child, found in origins {
    every origin in found { is_used(contracted, child, origin) }
  }
}

// The tree is tight, and the spelling doesn't descend from the group that's being settled.
spec fn is_clear_in(tree: Tree, step: Step, spelling: Int) -> Bool {
  step.contracted.is_tight(tree.origins)
    and 0 <= spelling < tree.origins.size
    and not descends(tree, step.group(), spelling)
}

spec fn can_be_clear(step: Step, spelling: Int) -> Bool {
  any tree: Tree { is_clear_in(tree, step, spelling) }
}

// The outermost group that a link enters.
spec fn last_entered(groups: [Group], link: Link) -> Int {
  claim -1 <= result < groups.size
  claim result < 0
    or (groups[result].has(link.child) and not groups[result].has_parent(link.origin))
  claim every outer in result + 1..groups.size {
    if groups[outer].has(link.child) { groups[outer].has_parent(link.origin) }
  }

  groups.find_last_where(group => group.has(link.child) and not group.has_parent(link.origin))
    else -1
}

proof fn coinages_are_used(contracted: Contraction, groups: [Group], child: Size) {
  require is_layered(contracted, groups) and contracted.slack.offer(child, :coinage) == 0
  claim is_used(contracted, child, :coinage)

  link = Link { child, origin: :coinage }
  graft = Graft {
    contracted,
    groups,
    index: last_entered(groups, link),
    link,
    tree: expand(contracted),
  }

  prove graft.apply().origins.get(child) == Origin.coinage
}

// Nothing descends from a later generation.
proof fn elder_does_not_descend(tree: Tree, group: Group, elder: Int) {
  require 0 <= elder < tree.origins.size and not group.has(elder)
  require every member in 0..tree.origins.size {
    if group.has(member) { tree.generations[elder] <= tree.generations[member] }
  }

  claim not descends(tree, group, elder)
  decreases tree.generations[elder]

  if tree.origins[elder] is :parent(parent) { elder_does_not_descend(tree, group, parent) }
}

// A tree enters the region just once, so no member of the region is older than its entrant.
proof fn entrance_is_clear(step: Step, tree: Tree, entrance: Int) {
  require step.is_valid() and step.contracted.is_tight(tree.origins)
  require is_between(step.group(), step.region, entrance)
  require not (tree.origins[entrance] is :parent(parent) and step.region.get(parent) == true)
  claim is_clear_in(tree, step, entrance)

  if tree.origins[entrance] is :parent(_) {
    if step.groups.first_where(outer => outer.members == step.region) is some(outer) {
      prove outer.has_one_entrant(tree.origins) and outer.has_entrant(tree.origins, entrance)
      prove every member in 0..tree.origins.size {
        if step.group().has(member) { tree.generations[entrance] <= tree.generations[member] }
      } by {
        prove contraction.entrant(tree, outer, member) == entrance
      }

      elder_does_not_descend(tree, step.group(), entrance)
    }
  }
}

// Of two groups that are apart, a member of one descends from the other just if its entrant does.
proof fn follows_entrant(tree: Tree, group: Group, apart: Group, member: Int) {
  require every spelling in 0..tree.origins.size {
    not (group.has(spelling) and apart.has(spelling))
  }

  require 0 <= member < tree.origins.size and apart.has(member)
  claim descends(tree, group, member)
    == descends(tree, group, contraction.entrant(tree, apart, member))
  decreases tree.generations[member]

  if tree.origins[member] is :parent(parent) and apart.has(parent) {
    follows_entrant(tree, group, apart, parent)
  }
}

// A spelling that doesn't descend from `group` is unaffected by changes to what does.
proof fn stays_clear(tree: Tree, changed: Tree, group: Group, apart: Group, spelling: Int) {
  require 0 <= spelling < tree.origins.size and not descends(tree, group, spelling)
  require every member in 0..tree.origins.size {
    if apart.has(member) { descends(tree, group, member) }
  }

  require changed.origins.size == tree.origins.size
  require every child, origin in changed.origins {
    apart.has(child) or origin == tree.origins[child]
  }

  claim not descends(tree, apart, spelling) and not descends(changed, group, spelling)
  decreases tree.generations[spelling]

  if tree.origins[spelling] is :parent(parent) { stays_clear(tree, changed, group, apart, parent) }
}

// If the child isn't clear already, graft the outermost group that the link enters.
proof fn child_can_be_clear(step: Step, tree: Tree, parent: Size, child: Size) {
  require step.is_valid() and is_clear_in(tree, step, parent)
  require is_between(step.group(), step.region, parent)
    and is_between(step.group(), step.region, child)
  require step.contracted.slack.offer(child, :parent(parent)) == 0
  claim can_be_clear(step, child)

  (group, link) = (step.group(), Link { child, origin: :parent(parent) })
  if descends(tree, group, child) {
    index = last_entered(step.groups, link)
    apart = step.groups[index]
    region_is_next(step)

    follows_entrant(tree, group, apart, child)

    // All of that group descends from this one, as the child does, so the parent isn't below it.
    prove every member in 0..tree.origins.size {
      if apart.has(member) { descends(tree, group, member) }
    } by {
      follows_entrant(tree, group, apart, member)
    }

    stays_clear(tree, tree, group, apart, parent)
    grafted = Graft { contracted: step.contracted, groups: step.groups, index, link, tree }.apply()
    stays_clear(tree, grafted, group, apart, parent)
    prove is_clear_in(grafted, step, child)
  }
}

proof fn reached_can_be_clear(step: Step) {
  require step.is_valid() and are_all_used(step.contracted, step.before)
  claim every spelling, is_reached in step.is_reached {
    if is_reached { can_be_clear(step, spelling) }
  }

  (group, count) = (step.group(), step.before.size)
  clear = Subset {
    flags: range_list(0, count)
      .map(spelling => is_between(group, step.region, spelling) and can_be_clear(step, spelling)),
  }

  prove every tree: Tree {
    every entrance in 0..count {
      if step.contracted.is_tight(tree.origins)
          and is_between(group, step.region, entrance)
          and not (tree.origins[entrance] is :parent(parent) and step.region.get(parent) == true) {
        can_be_clear(step, entrance)
      }
    }
  } by {
    entrance_is_clear(step, tree, entrance)
  }

  prove every tree: Tree {
    every parent in 0..count {
      every child in 0..count {
        if is_clear_in(tree, step, parent)
            and is_between(group, step.region, parent)
            and is_between(group, step.region, child)
            and leads(step.tight.children, parent, child) {
          can_be_clear(step, child)
        }
      }
    }
  } by {
    child_can_be_clear(step, tree, parent, child)
  }

  prove is_settled(step.tight, group, step.region, step.before, clear)
}

proof fn link_is_used(step: Step, tree: Tree, parent: Size, child: Size) {
  require step.is_valid() and is_clear_in(tree, step, parent) and step.region.get(parent) == true
  require step.group().has(child) and step.contracted.slack.offer(child, :parent(parent)) == 0
  claim is_used(step.contracted, child, :parent(parent))

  link = Link { child, origin: :parent(parent) }
  graft = Graft { contracted: step.contracted, groups: step.groups, index: step.index, link, tree }
  prove graft.apply().origins.get(child) == link.origin
}

proof fn step_adds_used_links(step: Step, after: [List<Origin>]) {
  require step.is_valid() and step.gives(after) and are_all_used(step.contracted, step.before)
  claim are_all_used(step.contracted, after)

  reached_can_be_clear(step)
  prove every child, found in after {
    every origin in found { is_used(step.contracted, child, origin) }
  } by {
    prove found.has(origin)
    if not step.before[child].has(origin) and origin is :parent(parent) {
      prove every tree: Tree {
        if is_clear_in(tree, step, parent) { is_used(step.contracted, child, origin) }
      } by {
        link_is_used(step, tree, parent, child)
      }
    }
  }
}
