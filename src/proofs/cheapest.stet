// Why favoring some links can't make a dearer tree win.
part of cheapest

spec fn weight(price: Int, scale: Int, is_preferred: Bool) -> Int {
  price * scale + (if is_preferred { 0 } else { 1 })
}

spec fn is_weighted_offer(offer: Price?, weighted: Price?, scale: Int, is_preferred: Bool) -> Bool {
  if offer is some(price) {
    weighted is some(found) and found == weight(price, scale, is_preferred)
  } else {
    weighted is none
  }
}

spec fn is_weighted_row(row: Row, weighted: Row, scale: Int, favorite: Origin?) -> Bool {
  is_weighted_offer(row.coinage, weighted.coinage, scale, favorite is some(:coinage))
    and weighted.parents.size == row.parents.size
    and every parent, offer in row.parents {
      is_weighted_offer(
        offer,
        weighted.parents[parent],
        scale,
        favorite is some(:parent(liked)) and liked == parent,
      )
    }
}

spec fn is_weighted(priced: Prices, weighted: Prices, preferred: [Origin]) -> Bool {
  weighted.rows.size == priced.rows.size and every child, row in priced.rows {
    is_weighted_row(row, weighted.rows[child], priced.rows.size + 1, preferred.get(child))
  }
}

// The first `count` links weigh their scaled prices, and 1 more for each that isn't preferred.
proof fn weights_add_up(
  priced: Prices,
  weighted: Prices,
  preferred: [Origin],
  tree: Tree,
  count: Int,
) {
  spec children = range_list(0, count)
  spec kept = children.count(child => tree.origins.get(child) == preferred.get(child))

  require is_weighted(priced, weighted, preferred) and priced.allows(tree)
  require 0 <= count <= priced.rows.size

  claim 0 <= kept <= count
  claim children.sum(child => weighted.paid(tree, child) else 0)
    == children.sum(child => priced.paid(tree, child) else 0) * (priced.rows.size + 1)
      + count
      - kept

  if count > 0 {
    weights_add_up(priced, weighted, preferred, tree, count - 1)
    last = count - 1
    prove (weighted.paid(tree, last) else 0) == weight(
      priced.paid(tree, last) else 0,
      priced.rows.size + 1,
      tree.origins.get(last) == preferred.get(last),
    )
  }
}

proof fn weights_only_break_ties(
  priced: Prices,
  weighted: Prices,
  preferred: [Origin],
  tree: Tree,
) {
  require is_weighted(priced, weighted, preferred) and weighted.is_cheapest(tree)
  claim priced.is_cheapest(tree)
  claim every rival: Tree {
    if priced.is_cheapest(rival) {
      rival.count_shared(preferred) <= tree.count_shared(preferred)
    }
  }

  prove every rival: Tree { priced.allows(rival) == weighted.allows(rival) }

  weights_add_up(priced, weighted, preferred, tree, priced.rows.size)
  prove every rival: Tree {
    if priced.allows(rival) {
      priced.cost(tree) < priced.cost(rival)
        or (priced.cost(tree) == priced.cost(rival)
          and rival.count_shared(preferred) <= tree.count_shared(preferred))
    }
  } by {
    weights_add_up(priced, weighted, preferred, rival, priced.rows.size)
  }
}
