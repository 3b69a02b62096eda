import ./model { all_cheapest, random_prices }
import ./prices { Row }

test "a cycle is broken where that costs least, and not at its cheapest coinage" {
  priced = Prices {
    rows: [Row { coinage: 10, parents: [none, 1] }, Row { coinage: 11, parents: [5, none] }],
  }

  expect cheapest_tree(priced).origins == [:parent(1), :coinage]
}

test "the tree is among the cheapest that trying every tree finds" {
  for seed in 0..2000 {
    priced = random_prices(u64(seed), seed % 7)
    expect all_cheapest(priced).has(cheapest_tree(priced).origins)
  }
}
