import ./helpers { parse_list }
import ./trees { Origin, Tree }

fn price_rows(rows: Str) -> Prices { price_links(parse_list(rows)) }

fn tree(origins: [Origin]) -> Tree { Tree.of(origins) else panic("it's a tree") }

test "ranges that share one day allow a link in each direction, at its own price" {
  expect price_rows("so,2000,2003-06-15\nsooo,2003-06-15,2009").rows
    == [Row { coinage: 6, parents: [none, 4] }, Row { coinage: 8, parents: [2, none] }]
}

test "a spelling that's later by one day can't be the parent" {
  priced = price_rows("so,2000,2003-06-15\nsooo,2003-06-16,2009")
  expect priced.allows(tree([:coinage, :parent(0)]))
  expect not priced.allows(tree([:parent(1), :coinage]))
}

test "a tree pays for its links and its coinages, and has to have every spelling" {
  priced = price_rows("so,2000,2000\nsooo,2001,2001")
  expect priced.total(tree([:coinage, :parent(0)])) == 8
  expect priced.total(tree([:coinage, :coinage])) == 14
  expect not priced.allows(tree([:coinage]))
}
