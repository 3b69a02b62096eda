// A family tree. Spellings are numbered by their positions in the researcher's list.

pub type Origin = coinage | parent(Size)

// A tree has one origin for each spelling. A fresh coinage is in generation 0.
pub type Tree { pub readonly origins: List<Origin>, pub readonly generations: List<Size> }
  claim @generations.size == @origins.size
  claim every child, origin in @origins {
    if origin is :parent(parent) {
      parent < @origins.size and @generations[parent] < @generations[child]
    }
  }

// Returns none if a parent doesn't exist, or if a spelling would be its own ancestor.
pub fn Tree.of(origins: [Origin]) -> Tree? {
  claim if result is some(tree) { tree.origins == origins }

  generations = List.filled_by(origins.size, child => count_ancestors(origins, child))
  for child, origin in origins {
    :parent(parent) = origin else continue
    if parent >= origins.size or generations[parent] >= generations[child] { return none }
  }

  Tree { origins, generations }
}

// The count stops at the number of spellings, so all of those on a cycle get the same one.
fn count_ancestors(origins: [Origin], child: Size) -> Size {
  var current = child
  for count in 0..origins.size {
    some(:parent(parent)) = origins.get(current) else return count
    current = parent
  }

  origins.size
}

// The spelling that's `steps` links above `child`, if its line goes back that far.
pub spec fn Tree.ancestor(self, child: Int, steps: Int) -> Int? {
  if steps <= 0 { return child }
  some(:parent(parent)) = @origins.get(child) else return none
  @ancestor(parent, steps - 1)
}

pub proof fn none_is_its_own_ancestor(tree: Tree, child: Int, steps: Int) {
  claim if steps > 0 { tree.ancestor(child, steps) != child }

  ancestors_come_first(tree, child, steps)
}

proof fn ancestors_come_first(tree: Tree, child: Int, steps: Int) {
  claim if steps > 0 and tree.ancestor(child, steps) is some(ancestor) {
    0 <= ancestor < tree.origins.size and tree.generations[ancestor] < tree.generations[child]
  }

  if steps > 0 and tree.origins.get(child) is some(:parent(parent)) {
    ancestors_come_first(tree, parent, steps - 1)
  }
}
