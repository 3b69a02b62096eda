// Finds a minimum spanning arborescence: the cheapest tree with one origin for each spelling.
import ./contraction { contract }
import ./expansion { expand }
import ./prices { Price, Prices, Row }
import ./trees { Origin, Tree }

// Of several equally cheap trees, this picks one that keeps the most of the `preferred` origins.
pub fn cheapest_tree(priced: Prices, preferred: [Origin] = []) -> Tree {
  proved require priced.is_square()
  claim priced.allows(result)
  claim every rival: Tree {
    if priced.allows(rival) { priced.cost(result) <= priced.cost(rival) }
  }

  tree = expand(contract(favoring(priced, preferred)))

  // The tolls are proved to be a lower bound, so this check leaves no doubt about the tree.
  tolls = contract(priced).groups.sum(group => group.toll)
  if not priced.allows(tree) or priced.total(tree) != tolls {
    panic("the tree costs exactly the tolls")
  }

  tree
}

// Adds 1 to each link that isn't preferred, after scaling the prices up so far that all of those
// together can only break a tie.
fn favoring(priced: Prices, preferred: [Origin]) -> Prices {
  proved require priced.is_square()
  claim result.is_square()

  scale = priced.rows.size + 1
  var rows = List<Row>()
  for child, row in priced.rows {
    favorite = preferred.get(child)
    parents = List.filled_by(row.parents.size, parent => {
      row.parents[parent].map(price => weigh(price, scale, favorite == Origin.parent(parent)))
    })

    rows.push(Row { coinage: weigh(row.coinage, scale, favorite == Origin.coinage), parents })
  }

  Prices { rows }
}

fn weigh(price: Price, scale: Int, is_preferred: Bool) -> Price {
  if is_preferred { price * scale } else { price * scale + 1 }
}
