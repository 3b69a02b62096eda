// Why the search finds just the spellings that can be traced, and what that has to do with trees.
part of evidence

spec fn Evidence.has_links(self, spellings: [Spelling], links: Links) -> Bool {
  links.size == spellings.size and every parent in 0..spellings.size {
    every child in 0..spellings.size {
      leads(links, parent, child) == @leaves_open(spellings, child, :parent(parent))
    }
  }
}

// The search begins at the open coinages, and may pass through any spelling.
spec fn Evidence.is_search(
  self,
  spellings: [Spelling],
  links: Links,
  starts: [Size],
  is_passable: [Bool],
) -> Bool {
  @has_links(spellings, links)
    and is_valid(links)
    and is_passable.size == spellings.size
    and (every flag in is_passable { flag })
    and (every start in starts { @leaves_open(spellings, start, :coinage) })
    and every child in 0..spellings.size {
      if @leaves_open(spellings, child, :coinage) { starts.has(child) }
    }
}

proof fn traced_is_reached(
  evidence: Evidence,
  spellings: [Spelling],
  links: Links,
  starts: [Size],
  is_passable: [Bool],
  set: Subset,
  child: Int,
  steps: Int,
) {
  require evidence.is_search(spellings, links, starts, is_passable)
    and is_closed(links, starts, is_passable, set)
  claim if evidence.traces(spellings, child, steps) { set.has(child) }
  decreases steps

  if steps > 0 {
    prove every parent: Size {
      if evidence.traces(spellings, parent, steps - 1) { set.has(parent) }
    } by {
      traced_is_reached(evidence, spellings, links, starts, is_passable, set, parent, steps - 1)
    }
  }
}

spec fn Evidence.traceable(self, spellings: [Spelling]) -> Subset {
  claim result.flags.size == spellings.size
  claim every child in 0..spellings.size { result.flags[child] == @can_trace(spellings, child) }

  Subset { flags: range_list(0, spellings.size).map(child => @can_trace(spellings, child)) }
}

proof fn child_can_be_traced(
  evidence: Evidence,
  spellings: [Spelling],
  child: Int,
  origin: Origin,
) {
  require evidence.leaves_open(spellings, child, origin)
  require if origin is :parent(parent) { evidence.can_trace(spellings, parent) }
  claim evidence.can_trace(spellings, child)

  if origin is :parent(parent) {
    prove every steps: Steps {
      if evidence.traces(spellings, parent, steps.count) { evidence.can_trace(spellings, child) }
    } by {
      longer = Steps { count: max(steps.count, 0) + 1 }
      prove evidence.traces(spellings, child, longer.count)
    }
  } else {
    prove evidence.traces(spellings, child, Steps { count: 0 }.count)
  }
}

// The search's answer is the least closed set, and so is the set of those that can be traced.
proof fn reached_is_traceable(
  evidence: Evidence,
  spellings: [Spelling],
  links: Links,
  starts: [Size],
  is_passable: [Bool],
  flags: [Bool],
) {
  require evidence.is_search(spellings, links, starts, is_passable) and flags.size == spellings.size
  require is_closed(links, starts, is_passable, Subset { flags })
    and is_forced(links, starts, is_passable, flags)
  claim every child, is_reached in flags { is_reached == evidence.can_trace(spellings, child) }

  prove every child in 0..spellings.size {
    every steps: Steps {
      if evidence.traces(spellings, child, steps.count) { flags[child] }
    }
  } by {
    traced_is_reached(
      evidence,
      spellings,
      links,
      starts,
      is_passable,
      Subset { flags },
      child,
      steps.count,
    )
  }

  set = evidence.traceable(spellings)
  prove every start in starts { set.has(start) } by {
    // A start is traced by its own coinage.
    child_can_be_traced(evidence, spellings, start, :coinage)
  }

  prove every parent in 0..spellings.size {
    every child in 0..spellings.size {
      if set.has(parent) and leads(links, parent, child) { set.has(child) }
    }
  } by {
    // The child is traced by way of its parent.
    child_can_be_traced(evidence, spellings, child, :parent(parent))
  }

  prove is_closed(links, starts, is_passable, set)
}

// A tree that keeps the evidence traces each spelling by its ancestors.
proof fn tree_traces(evidence: Evidence, spellings: [Spelling], tree: Tree, child: Int) {
  require fits(tree, spellings) and evidence.is_kept_by(tree) and 0 <= child < spellings.size
  claim evidence.can_trace(spellings, child)
  decreases tree.generations[child]

  if tree.origins[child] is :parent(parent) { tree_traces(evidence, spellings, tree, parent) }
  child_can_be_traced(evidence, spellings, child, tree.origins[child])
}

proof fn any_tree_traces_all(evidence: Evidence, spellings: [Spelling]) {
  claim every tree: Tree {
    if fits(tree, spellings) and evidence.is_kept_by(tree) { evidence.can_trace_all(spellings) }
  }

  prove every tree: Tree {
    every child in 0..spellings.size {
      if fits(tree, spellings) and evidence.is_kept_by(tree) {
        evidence.can_trace(spellings, child)
      }
    }
  } by {
    tree_traces(evidence, spellings, tree, child)
  }
}
