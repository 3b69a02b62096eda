// A family tree. Spellings are numbered by their positions among those that the trees show, which
// `cutoff.Family` decides.
part proofs/trees

pub type Origin = coinage | parent(Size)

// A tree has one origin for each spelling. A fresh coinage is in generation 0.
pub type Tree { pub readonly origins: List<Origin>, pub readonly generations: List<Size> }
  claim @generations.size == @origins.size
  claim every child, origin in @origins {
    if origin is :parent(parent) {
      parent < @origins.size and @generations[parent] < @generations[child]
    }
  }

// Some of the spellings.
pub spec data Subset { flags: List<Bool> }

pub spec fn Subset.has(self, spelling: Int) -> Bool { @flags.get(spelling) == true }

pub spec fn Subset.has_parent(self, origin: Origin) -> Bool {
  origin is :parent(parent) and @has(parent)
}

// Each member's parent is a member too, so no member descends from a coinage.
pub spec fn is_trap(origins: [Origin], set: Subset) -> Bool {
  every child, origin in origins {
    if set.has(child) { set.has_parent(origin) }
  }
}

// Each parent exists, and no spelling is in a trap, as it would be if it were on a cycle.
pub spec fn is_acyclic(origins: [Origin]) -> Bool {
  (every origin in origins {
    if origin is :parent(parent) { parent < origins.size }
  })
    and every set: Subset {
      if is_trap(origins, set) {
        every child in 0..origins.size { not set.has(child) }
      }
    }
}

// Returns none if a parent doesn't exist, or if a spelling would be its own ancestor.
pub fn Tree.of(origins: [Origin]) -> Tree? {
  claim if result is some(tree) { tree.origins == origins }
  claim if is_acyclic(origins) { result is not none }
  claim never panics
  claim terminates

  generations = List.filled_by(origins.size, child => count_ancestors(origins, child))
  prove every child, origin in origins {
    if is_acyclic(origins) and origin is :parent(parent) {
      generations[parent] < generations[child]
    }
  } by {
    parent_is_shallower(origins, child)
  }

  for child, origin in origins {
    :parent(parent) = origin else continue
    if parent >= origins.size or generations[parent] >= generations[child] { return none }
  }

  Tree { origins, generations }
}

// The count stops at the number of spellings, so all of those on a cycle get the same one.
fn count_ancestors(origins: [Origin], child: Size) -> Size {
  claim result == depth(origins, child, origins.size)

  var current = child
  for count in 0..origins.size {
    some(:parent(parent)) = origins.get(current) else return count
    current = parent
  }

  origins.size
}

// How many of the tree's links are among `others`.
pub spec fn Tree.count_shared(self, others: [Origin]) -> Int {
  range_list(0, @origins.size).count(child => @origins.get(child) == others.get(child))
}

// The spelling that's `steps` links above `child`, if its line goes back that far.
pub spec fn Tree.ancestor(self, child: Int, steps: Int) -> Int? {
  if steps <= 0 { return child }
  some(:parent(parent)) = @origins.get(child) else return none
  @ancestor(parent, steps - 1)
}

pub proof fn none_is_its_own_ancestor(tree: Tree, child: Int, steps: Int) {
  claim if steps > 0 { tree.ancestor(child, steps) != child }

  ancestors_come_first(tree, child, steps)
}

proof fn ancestors_come_first(tree: Tree, child: Int, steps: Int) {
  claim if steps > 0 and tree.ancestor(child, steps) is some(ancestor) {
    0 <= ancestor < tree.origins.size and tree.generations[ancestor] < tree.generations[child]
  }

  if steps > 0 and tree.origins.get(child) is some(:parent(parent)) {
    ancestors_come_first(tree, parent, steps - 1)
  }
}
