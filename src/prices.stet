// The price of every link that a tree may use.
import ./trees { Origin, Subset, Tree }

pub type Price = Int where it >= 0

// One spelling's price as a fresh coinage, and as the child of each spelling. A link that's ruled
// out has none.
pub data Row { coinage: Price?, parents: List<Price?> }

pub fn Row.price(self, origin: Origin) -> Price? {
  // The code and the claims about costs both rely on this.
  claim if origin is :coinage { result == @coinage }
  claim if origin is :parent(parent) {
    if parent < @parents.size { result == @parents[parent] } else { result is none }
  }

  match origin {
    :coinage => @coinage
    :parent(parent) => try @parents.get(parent)
  }
}

pub data Prices { rows: List<Row> }

// Each row has a place for each spelling.
pub spec fn Prices.is_square(self) -> Bool {
  every row in @rows { row.parents.size == @rows.size }
}

// Far more than fit in memory, as each has a row of that many prices. With no more than this, and
// prices that fit a u32, no sum overflows.
pub const max_spellings = (1 << 31) - 1

pub spec fn Prices.is_within_limits(self) -> Bool {
  @is_square() and @rows.size <= max_spellings and every row in @rows { row.is_within_limits() }
}

pub spec fn Row.is_within_limits(self) -> Bool {
  (@coinage else 0) <= u32.max_value()
    and every offer in @parents { (offer else 0) <= u32.max_value() }
}

pub spec fn Prices.offer(self, child: Int, origin: Origin) -> Int? {
  try (try @rows.get(child)).price(origin)
}

// Some link that has a price leads into the set, from a coinage or from a spelling outside it.
pub spec fn Prices.has_way_into(self, set: Subset) -> Bool {
  any child in 0..@rows.size {
    set.has(child) and any origin: Origin {
      not set.has_parent(origin) and @offer(child, origin) is not none
    }
  }
}

// No spellings are cut off from every coinage, which is all that it takes for a tree to be allowed.
pub spec fn Prices.is_rooted(self) -> Bool {
  every set: Subset {
    every member in 0..@rows.size {
      if set.has(member) { @has_way_into(set) }
    }
  }
}

// Whether the tree is of these spellings, and uses only links that have a price.
pub fn Prices.allows(self, tree: Tree) -> Bool {
  tree.origins.size == @rows.size
    and every child, row in @rows { row.price(tree.origins[child]) is not none }
}

// No tree that's allowed costs less than this one, which is allowed.
pub spec fn Prices.is_cheapest(self, tree: Tree) -> Bool {
  @allows(tree) and every rival: Tree {
    if @allows(rival) { @cost(tree) <= @cost(rival) }
  }
}

// What a tree costs, if it's allowed.
pub spec fn Prices.cost(self, tree: Tree) -> Int {
  range_list(0, @rows.size).sum(child => @paid(tree, child) else 0)
}

pub spec fn Prices.paid(self, tree: Tree, child: Int) -> Int? {
  try (try @rows.get(child)).price(try tree.origins.get(child))
}

pub fn Prices.link_price(self, tree: Tree, child: Size) -> Price {
  @rows[child].price(tree.origins[child]) else panic("the tree uses only links that have a price")
}

pub fn Prices.total(self, tree: Tree) -> Int {
  claim result == @cost(tree)

  var total = 0
  for child in 0..@rows.size { total += @link_price(tree, child) }
  total
}
