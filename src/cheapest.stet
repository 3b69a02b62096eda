// Finds a minimum spanning arborescence: the cheapest tree with one origin for each spelling.
part proofs/cheapest

import ./contraction { contract }
import ./expansion { expand }
import ./prices { Price, Prices, Row }
import ./trees { Origin, Tree }

// Of several equally cheap trees, this picks one that keeps the most of the `preferred` origins.
pub fn cheapest_tree(priced: Prices, preferred: [Origin] = []) -> Tree {
  proved require priced.is_within_limits() and priced.is_rooted()
  claim priced.is_cheapest(result)
  claim every rival: Tree {
    if priced.is_cheapest(rival) {
      rival.count_shared(preferred) <= result.count_shared(preferred)
    }
  }

  claim never panics
  claim terminates

  weighted = favoring(priced, preferred)
  tree = expand(contract(weighted))
  proof weights_only_break_ties(priced, weighted, preferred, tree)
  tree
}

// Adds 1 to each link that isn't preferred, after scaling the prices up so far that all of those
// together can only break a tie.
fn favoring(priced: Prices, preferred: [Origin]) -> Prices {
  proved require priced.is_within_limits()
  claim result.is_square() and is_weighted(priced, result, preferred)
  claim never panics

  scale = priced.rows.size + 1
  var rows = List<Row>()
  for child, row in priced.rows {
    favorite = preferred.get(child)
    parents = List.filled_by(row.parents.size, parent => {
      row.parents[parent].map(price => weigh(price, scale, favorite == Origin.parent(parent)))
    })

    coinage = row.coinage.map(price => weigh(price, scale, favorite == Origin.coinage))
    rows.push(Row { coinage, parents })
  }

  Prices { rows }
}

fn weigh(price: Price, scale: Int, is_preferred: Bool) -> Price {
  if is_preferred { price * scale } else { price * scale + 1 }
}
