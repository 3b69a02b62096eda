import ./model { all_cheapest, count_shared, random_prices, random_prices_with_few_coinages }
import ./prices { Row }

test "a cycle is broken where that costs least, and not at its cheapest coinage" {
  priced = Prices {
    rows: [Row { coinage: 10, parents: [none, 1] }, Row { coinage: 11, parents: [5, none] }],
  }

  expect cheapest_tree(priced).origins == [:parent(1), :coinage]
}

test "the tree is among the cheapest that trying every tree finds" {
  for seed in 0..2000 {
    priced = random_prices(u64(seed), seed % 7)
    expect all_cheapest(priced).has(cheapest_tree(priced).origins)
  }
}

test "a coinage that's ruled out is never used, however dear the other links are" {
  dearest = u32.max_value()
  priced = Prices {
    rows: [
      Row { coinage: none, parents: [none, 0, none] },
      Row { coinage: none, parents: [0, none, dearest] },
      Row { coinage: dearest, parents: [0, 0, none] },
    ],
  }

  expect cheapest_tree(priced).origins == [:parent(1), :parent(2), :coinage]
}

test "the tree is among the cheapest when coinages are ruled out" {
  for seed in 0..2000 {
    priced = random_prices_with_few_coinages(u64(seed), seed % 7)
    expect all_cheapest(priced).has(cheapest_tree(priced).origins)
  }
}

test "of the cheapest trees, it picks one that keeps the most preferred links" {
  for seed in 0..2000 {
    priced = random_prices(u64(seed), seed % 7)
    preferred = cheapest_tree(random_prices(u64(seed + 1), seed % 7)).origins
    best = all_cheapest(priced)
    chosen = cheapest_tree(priced, preferred).origins
    expect best.has(chosen)
    expect count_shared(chosen, preferred) == best.map(tree => count_shared(tree, preferred)).max()
  }
}
