import ./cheapest { cheapest_tree }
import ./model { all_cheapest, random_prices, random_prices_with_few_coinages }
import ./prices { Row }

fn all_origins(count: Size) -> List<Origin> {
  [Origin.coinage] + List.filled_by(count, parent => Origin.parent(parent))
}

test "a link at the same price is no alternative if it would make a cycle" {
  priced = Prices {
    rows: [Row { coinage: 5, parents: [none, 5] }, Row { coinage: 9, parents: [1, none] }],
  }

  expect cheapest_origins(priced) == [[:coinage], [:parent(0)]]
}

test "a dearer link is an alternative if another link makes up for it" {
  priced = Prices {
    rows: [Row { coinage: 5, parents: [none, 2] }, Row { coinage: 4, parents: [1, none] }],
  }

  expect cheapest_origins(priced) == [[:coinage, :parent(1)], [:coinage, :parent(0)]]
}

test "the origins are those that trying every tree finds" {
  for seed in 0..4000 {
    count = seed % 7
    priced = random_prices(u64(seed), count)
    best = all_cheapest(priced)
    expect cheapest_origins(priced) == List.filled_by(count, child => {
      all_origins(count).filter(origin => best.any(tree => tree[child] == origin))
    })
  }
}

test "they are too when coinages are ruled out" {
  for seed in 0..2000 {
    count = seed % 7
    priced = random_prices_with_few_coinages(u64(seed), count)
    best = all_cheapest(priced)
    expect cheapest_origins(priced) == List.filled_by(count, child => {
      all_origins(count).filter(origin => best.any(tree => tree[child] == origin))
    })
  }
}

fn lowest_cost(priced: Prices) -> Int { priced.total(cheapest_tree(priced)) }

// Leaves the child no other parent, and makes its coinage too dear unless that's the origin.
fn forcing(take priced: Prices, child: Size, origin: Origin) -> Prices {
  edit row = priced.rows[child]
  if origin != :coinage { row.coinage = row.coinage.map(price => price + 1000) }
  for parent in 0..row.parents.size {
    if origin != :parent(parent) { row.parents[parent] = none }
  }

  priced
}

test "in larger families, an origin is listed if insisting on it costs nothing" {
  for seed in 0..300 {
    count = 7 + seed % 12
    priced = random_prices(u64(seed), count)
    lowest = lowest_cost(priced)
    expect cheapest_origins(priced) == List.filled_by(count, child => {
      all_origins(count).filter(origin => lowest_cost(forcing(priced, child, origin)) == lowest)
    })
  }
}
