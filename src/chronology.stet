// How any tree stands with its spellings' dates.
import ./spellings { Spelling, is_definitely_later }
import ./trees { Tree }

// Each spelling has one origin, and no parent is definitely later than its child.
pub spec fn fits(tree: Tree, spellings: [Spelling]) -> Bool {
  tree.origins.size == spellings.size and every child, origin in tree.origins {
    if origin is :parent(parent) { not is_definitely_later(spellings[parent], spellings[child]) }
  }
}

// The nearest ancestor in the tree that's definitely later than the spelling. A parent never
// is, but a wide range in between can join two ranges that don't overlap.
pub fn later_ancestor(tree: Tree, spellings: [Spelling], spelling: Size) -> Size? {
  require tree.origins.size == spellings.size and spelling < spellings.size

  // No caution is false, and none is missed.
  claim if result is some(found) {
    is_later(spellings, found, spelling)
      and any steps: Int { tree.ancestor(spelling, steps) == found }
  }

  claim every steps: Int {
    if tree.ancestor(spelling, steps) is some(other) and is_later(spellings, other, spelling) {
      result is not none
    }
  }

  claim never panics
  claim terminates

  var current = spelling
  spec var climbed = 0
  while tree.origins[current] is :parent(ancestor) {
    invariant current < spellings.size and not is_later(spellings, current, spelling)
    invariant 0 <= climbed <= tree.generations[spelling] - tree.generations[current]
    invariant every steps: Int {
      if steps >= climbed {
        tree.ancestor(spelling, steps) == tree.ancestor(current, steps - climbed)
      } else {
        not (tree.ancestor(spelling, steps) is some(other) and is_later(spellings, other, spelling))
      }
    }

    decreases tree.generations[current]

    spec climbed += 1
    prove tree.ancestor(spelling, climbed) == ancestor
    if spellings[ancestor].is_definitely_later_than(spellings[spelling]) { return ancestor }
    current = ancestor
  }

  none
}

// Both positions are in the list, and the spelling at the first is definitely later.
spec fn is_later(spellings: [Spelling], one: Int, other: Int) -> Bool {
  spellings.get(one) is some(later)
    and spellings.get(other) is some(earlier)
    and is_definitely_later(later, earlier)
}
