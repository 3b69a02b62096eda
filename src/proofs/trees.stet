// Why Tree.of accepts any origins that have no cycle, which those of any tree don't.
part of trees

// How many ancestors a spelling has, counting no further than `limit`.
spec fn depth(origins: [Origin], child: Int, limit: Int) -> Int {
  claim 0 <= result <= max(limit, 0)
  decreases limit

  if limit <= 0 { return 0 }
  some(:parent(parent)) = origins.get(child) else return 0
  1 + depth(origins, parent, limit - 1)
}

proof fn limit_cuts_depth(origins: [Origin], child: Int, limit: Int) {
  require limit >= 0
  claim depth(origins, child, limit) == min(depth(origins, child, limit + 1), limit)
  decreases limit

  if limit > 0 and origins.get(child) is some(:parent(parent)) {
    limit_cuts_depth(origins, parent, limit - 1)
  }
}

// The spellings that have at least `limit` ancestors.
spec fn deep(origins: [Origin], limit: Int) -> Subset {
  claim result.flags.size == origins.size
  claim every child in 0..origins.size {
    result.flags[child] == (depth(origins, child, limit) == limit)
  }

  Subset { flags: range_list(0, origins.size).map(child => depth(origins, child, limit) == limit) }
}

spec fn Subset.count_below(self, end: Int) -> Int {
  claim 0 <= result <= max(end, 0)
  claim (result == 0) == every spelling in 0..end { not @has(spelling) }
  decreases end

  if end <= 0 {
    0
  } else {
    @count_below(end - 1) + (if @has(end - 1) { 1 } else { 0 })
  }
}

proof fn part_is_smaller(part: Subset, whole: Subset, end: Int) {
  require every spelling in 0..end {
    if part.has(spelling) { whole.has(spelling) }
  }

  claim part.count_below(end) <= whole.count_below(end)
  claim if part.count_below(end) == whole.count_below(end) {
    every spelling in 0..end {
      if whole.has(spelling) { part.has(spelling) }
    }
  }

  decreases end

  if end > 0 { part_is_smaller(part, whole, end - 1) }
}

// Each rise in the limit leaves out another spelling, or else those that remain would be a trap.
proof fn few_are_deep(origins: [Origin], limit: Int) {
  require is_acyclic(origins) and 0 <= limit <= origins.size
  claim deep(origins, limit).count_below(origins.size) <= origins.size - limit
  decreases limit

  if limit > 0 {
    (before, after) = (deep(origins, limit - 1), deep(origins, limit))
    few_are_deep(origins, limit - 1)
    prove every child in 0..origins.size {
      if after.has(child) { before.has(child) }
    } by {
      limit_cuts_depth(origins, child, limit - 1)
    }

    part_is_smaller(after, before, origins.size)
    if after.count_below(origins.size) == before.count_below(origins.size) {
      prove is_trap(origins, before)
    }
  }
}

proof fn parent_is_shallower(origins: [Origin], child: Int) {
  require is_acyclic(origins) and 0 <= child < origins.size
  claim if origins[child] is :parent(parent) {
    depth(origins, parent, origins.size) < depth(origins, child, origins.size)
  }

  few_are_deep(origins, origins.size)
  if origins[child] is :parent(parent) { limit_cuts_depth(origins, parent, origins.size - 1) }
}

proof fn is_not_trapped(tree: Tree, trap: Subset, child: Int) {
  require is_trap(tree.origins, trap) and 0 <= child < tree.origins.size
  claim not trap.has(child)
  decreases tree.generations[child]

  if tree.origins[child] is :parent(parent) { is_not_trapped(tree, trap, parent) }
}

pub proof fn tree_is_acyclic(tree: Tree) {
  claim is_acyclic(tree.origins)

  prove every trap: Subset {
    every child in 0..tree.origins.size {
      if is_trap(tree.origins, trap) { not trap.has(child) }
    }
  } by {
    is_not_trapped(tree, trap, child)
  }
}
