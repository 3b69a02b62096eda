// A slow, plain model for the tests, which tries every way to give each spelling an origin.
import random
import ./prices { Price, Prices, Row }
import ./trees { Origin }

// A narrow spread of prices makes many ties, and a wide one makes cycles within cycles.
pub fn random_prices(seed: u64, count: Size) -> Prices {
  var rng = random.new(seed), rows = List<Row>()
  spread = [2, 3, 5, 20][rng.below(4)]
  coinage_premium = rng.below(spread)
  gap_percent = [0, 20, 50][rng.below(3)]
  for child in 0..count {
    var parents = List<Price?>()
    for parent in 0..count {
      is_gap = parent == child or rng.below(100) < gap_percent
      parents.push(if is_gap { none } else { rng.below(spread) })
    }

    rows.push(Row { coinage: coinage_premium + rng.below(spread), parents })
  }

  Prices { rows }
}

data Choice { origins: List<Origin>, cost: Int }

// Whether the last spelling is its own ancestor, given that none of the others was before it.
fn closes_cycle(origins: [Origin]) -> Bool {
  var current = origins.size - 1
  while origins.get(current) is some(:parent(parent)) {
    if parent == origins.size - 1 { return true }
    current = parent
  }

  false
}

pub fn all_cheapest(priced: Prices) -> List<List<Origin>> {
  var choices: List<Choice> = [Choice { origins: [], cost: 0 }]
  for row in priced.rows {
    var offers: List<(Origin, Int)> = [(:coinage, row.coinage)]
    for parent, offer in row.parents {
      if offer is some(price) { offers.push((:parent(parent), price)) }
    }

    choices = choices.flat_map(choice => offers.map(((origin, price)) => {
      Choice { origins: choice.origins + [origin], cost: choice.cost + price }
    }))

    choices.retain(choice => not closes_cycle(choice.origins))
  }

  lowest = choices.map(choice => choice.cost).min()
  choices.filter(choice => choice.cost == lowest).map(choice => choice.origins)
}
