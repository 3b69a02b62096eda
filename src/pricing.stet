// Asks the old module for the price of each link that the dates allow.
import ./old_module { OldModule }
import ./prices { Price, Prices, Row }
import ./spellings { Spelling, is_definitely_later }

// A row has a price for a coinage, and for just the other spellings that aren't definitely later.
pub spec fn offers_possible_parents(spellings: [Spelling], child: Int, row: Row) -> Bool {
  0 <= child < spellings.size
    and row.parents.size == spellings.size
    and row.coinage is not none
    and every parent, price in row.parents {
      (price is none)
        == (parent == child or is_definitely_later(spellings[parent], spellings[child]))
    }
}

// Each price in the row is what the old module answered when it was asked about that very link.
pub spec fn is_quoted(spellings: [Spelling], child: Int, row: Row) -> Bool {
  0 <= child < spellings.size
    and row.parents.size == spellings.size
    and (any OldModule.coinage_price(word) returned quote {
      word == spellings[child].text and row.coinage is some(price) and quote == price
    })
    and every parent, offer in row.parents {
      if offer is some(price) { is_quote(spellings[parent], spellings[child], price) }
    }
}

pub spec fn is_quote(parent: Spelling, child: Spelling, price: Int) -> Bool {
  any OldModule.change_price(from, to) returned quote {
    from == parent.text and to == child.text and quote == price
  }
}

pub fn price_links(spellings: [Spelling]) -> Prices {
  claim if succeeds {
    result.rows.size == spellings.size
      and every child, row in result.rows { offers_possible_parents(spellings, child, row) }
  }

  claim if succeeds {
    every child, row in result.rows { is_quoted(spellings, child, row) and row.is_within_limits() }
  }

  claim if fails {
    OldModule.coinage_price failed _ or OldModule.change_price failed _
  }

  var rows = List<Row>()
  for child in 0..spellings.size { rows.push(price_row(spellings, child)) }
  Prices { rows }
}

fn price_row(spellings: [Spelling], child: Size) -> Row {
  claim if succeeds { offers_possible_parents(spellings, child, result) }
  claim if succeeds {
    is_quoted(spellings, child, result) and result.is_within_limits()
  }

  word = spellings[child]
  var parents = List<Price?>()
  for position, parent in spellings {
    if position != child and not parent.is_definitely_later_than(word) {
      parents.push(OldModule.change_price(parent.text, word.text))
    } else {
      parents.push(none)
    }
  }

  Row { coinage: OldModule.coinage_price(word.text), parents }
}
