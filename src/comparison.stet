// The old tree and the new one. They're drawn from a Comparison, so the rules are on it.
import ./cheapest { cheapest_tree }
import ./chronology { fits }
import ./old_module { OldModule }
import ./prices { Prices }
import ./pricing { is_quoted, offers_possible_parents, price_links }
import ./spellings { Spelling }
import ./ties { cheapest_origins, other_origins }
import ./trees { Origin, Tree }

pub type Comparison {
  pub readonly spellings: List<Spelling>,
  pub readonly priced: Prices,
  pub readonly old_tree: Tree,
  pub readonly new_tree: Tree,
  pub readonly alternatives: List<List<Origin>>,  // To each spelling's link in the new tree.
}
  claim fits(@old_tree, @spellings) and fits(@new_tree, @spellings)
  claim @priced.is_within_limits() and @priced.rows.size == @spellings.size
  claim every child, row in @priced.rows { offers_possible_parents(@spellings, child, row) }
  claim @priced.cost(@new_tree) <= @priced.cost(@old_tree)
  claim every rival: Tree {
    if fits(rival, @spellings) {
      @priced.allows(rival) and @priced.cost(@new_tree) <= @priced.cost(rival)
    }
  }
  // Of the cheapest trees, none keeps more of the old tree's links.
  claim every rival: Tree {
    if fits(rival, @spellings) and @priced.cost(rival) == @priced.cost(@new_tree) {
      rival.count_shared(@old_tree.origins) <= @new_tree.count_shared(@old_tree.origins)
    }
  }
  // A link's alternatives are just the other origins that its spelling has in equally cheap trees.
  claim @alternatives.size == @spellings.size
  claim every child in 0..@alternatives.size {
    every origin: Origin {
      @alternatives[child].has(origin)
        == (@new_tree.origins.get(child) != origin and any rival: Tree {
          fits(rival, @spellings)
            and @priced.cost(rival) == @priced.cost(@new_tree)
            and rival.origins.get(child) == origin
        })
    }
  }

// The old module gave this tree when it was asked about these spellings.
spec fn is_old_tree(tree: Tree, spellings: [Spelling]) -> Bool {
  any OldModule.attach_in_date_order(asked) returned parents {
    asked == spellings
      and parents.size == tree.origins.size
      and every child, origin in tree.origins {
        match origin {
          :coinage => parents[child] is none
          :parent(parent) => parents[child] == parent
        }
      }
  }
}

pub table OldTreeError | message: Str {
  not_a_tree           | "its tree has a cycle, or a parent that isn't in the list"
  misfit               | "its tree has the wrong number of spellings, or a parent that's later than its child"
}

pub fn compare(spellings: [Spelling]) -> Comparison {
  require spellings.size <= prices.max_spellings
  claim if succeeds { result.spellings == spellings }

  // The old tree, and every price that either tree pays, are the old module's own answers.
  claim if succeeds { is_old_tree(result.old_tree, spellings) }
  claim if succeeds {
    every child, row in result.priced.rows { is_quoted(spellings, child, row) }
  }

  // An old tree that keeps the rules is never refused.
  claim every tree: Tree {
    if is_old_tree(tree, spellings) and fits(tree, spellings) { never fails OldTreeError }
  }

  // And it only fails if the old module did, or gave a tree that's refused.
  claim if fails {
    (OldModule.attach_in_date_order returned _ and fails OldTreeError)
      or OldModule.attach_in_date_order failed _
      or OldModule.coinage_price failed _
      or OldModule.change_price failed _
  }

  old_tree = ask_for_old_tree(spellings)
  priced = price_links(spellings)
  if not priced.allows(old_tree) { fail OldTreeError.misfit }
  improve_on(old_tree, spellings, priced)
}

// All that's left to do once the old module has answered.
fn improve_on(take old_tree: Tree, spellings: [Spelling], take priced: Prices) -> Comparison {
  proved require priced.is_within_limits() and priced.allows(old_tree)
  proved require priced.rows.size == spellings.size
    and every child, row in priced.rows { offers_possible_parents(spellings, child, row) }
  claim result.spellings == spellings
    and result.priced == old priced
    and result.old_tree == old old_tree
  claim never panics
  claim terminates

  prove every child in 0..spellings.size { priced.offer(child, :coinage) is not none }
  new_tree = cheapest_tree(priced, preferred: old_tree.origins)
  alternatives = other_origins(cheapest_origins(priced), new_tree)
  prove every rival: Tree { priced.allows(rival) == fits(rival, spellings) }
  Comparison { spellings, priced, old_tree, new_tree, alternatives }
}

fn ask_for_old_tree(spellings: [Spelling]) -> Tree {
  claim if succeeds { is_old_tree(result, spellings) }
  claim every tree: Tree {
    if is_old_tree(tree, spellings) { succeeds and result.origins == tree.origins }
  }

  origins = OldModule.attach_in_date_order(spellings)
    .map(parent => if parent is some(position) { Origin.parent(position) } else { Origin.coinage })
  prove every tree: Tree {
    if tree.origins == origins { trees.is_acyclic(origins) }
  } by {
    trees.tree_is_acyclic(tree)
  }

  Tree.of(origins) else fail OldTreeError.not_a_tree
}
