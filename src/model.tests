// A slow, plain model for the tests, which tries every way to give each spelling an origin.
import random
import ./findings { Finding }
import ./helpers { list_header, parse_list }
import ./old_module { OldModule }
import ./prices { Price, Prices, Row }
import ./spellings { Spelling }
import ./trees { Origin }

// A narrow spread of prices makes many ties, and a wide one makes cycles within cycles.
pub fn random_prices(seed: u64, count: Size) -> Prices {
  var rng = random.new(seed), rows = List<Row>()
  spread = [2, 3, 5, 20][rng.below(4)]
  coinage_premium = rng.below(spread)
  gap_percent = [0, 20, 50][rng.below(3)]
  for child in 0..count {
    var parents = List<Price?>()
    for parent in 0..count {
      is_gap = parent == child or rng.below(100) < gap_percent
      parents.push(if is_gap { none } else { rng.below(spread) })
    }

    rows.push(Row { coinage: coinage_premium + rng.below(spread), parents })
  }

  Prices { rows }
}

// The same, with most coinages ruled out, but never so many that no tree is left.
pub fn random_prices_with_few_coinages(seed: u64, count: Size) -> Prices {
  var priced = random_prices(seed, count), rng = random.new(~seed)
  for child in 0..count {
    coinage = priced.rows[child].coinage
    if rng.chance(0.8) { priced.rows[child].coinage = none }
    if not untraceable(priced).is_empty() { priced.rows[child].coinage = coinage }
  }

  priced
}

// The spellings that no chain of priced links leads to from a coinage.
pub fn untraceable(priced: Prices) -> List<Size> {
  var left = List.filled_by(priced.rows.size, child => Size(child))
  for _ in priced.rows {
    left = left.filter(child => {
      row = priced.rows[child]
      row.coinage is none
        and every parent, offer in row.parents { offer is none or left.has(parent) }
    })
  }

  left
}

data Choice { origins: List<Origin>, cost: Int }

// Whether the last spelling is its own ancestor, given that none of the others was before it.
fn closes_cycle(origins: [Origin]) -> Bool {
  var current = origins.size - 1
  while origins.get(current) is some(:parent(parent)) {
    if parent == origins.size - 1 { return true }
    current = parent
  }

  false
}

pub fn all_cheapest(priced: Prices) -> List<List<Origin>> {
  var choices: List<Choice> = [Choice { origins: [], cost: 0 }]
  for row in priced.rows {
    var offers = List<(Origin, Int)>()
    if row.coinage is some(price) { offers.push((:coinage, price)) }
    for parent, offer in row.parents {
      if offer is some(price) { offers.push((:parent(parent), price)) }
    }

    choices = choices.flat_map(choice => offers.map(((origin, price)) => {
      Choice { origins: choice.origins + [origin], cost: choice.cost + price }
    }))

    choices.retain(choice => not closes_cycle(choice.origins))
  }

  lowest = choices.map(choice => choice.cost).min()
  choices.filter(choice => choice.cost == lowest).map(choice => choice.origins)
}

pub fn count_shared(origins: [Origin], preferred: [Origin]) -> Int {
  var shared_links = 0
  for child, origin in origins {
    if origin == preferred[child] { shared_links += 1 }
  }

  shared_links
}

// Ranges that often tie, nest and chain. Each spelling is a letter, and they're in no order.
pub fn random_spellings(seed: u64, count: Size) -> List<Spelling> {
  var rng = random.new(seed), letters = "abcdefghijkl".char_list()
  rng.shuffle(edit letters)
  var rows = ""
  for letter in letters[..count] {
    (one, other) = (2000 + rng.below(5), 2000 + rng.below(5))
    rows += "{letter},{min(one, other)},{max(one, other)}\n"
  }

  parse_list(rows)
}

// Good rows of evidence, which often repeat, disagree or leave no tree.
pub fn random_findings(seed: u64, words: [Spelling]) -> List<Finding> {
  var rng = random.new(~seed), rows = List<Finding>()
  for _ in 0..rng.below(2 * words.size + 1) {
    (spelling, parent) = (rng.below(words.size), rng.below(words.size))
    is_coinage = parent == spelling or rng.chance(0.2)
    is_later = words[spelling].first_seen.latest < words[parent].first_seen.earliest
    rows.push(Finding {
      spelling,
      origin: if is_coinage { :coinage } else { :parent(parent) },
      is_attested: (is_coinage or not is_later) and rng.chance(0.5),
    })
  }

  rows
}

// Leaves a price only on the links that a tree may have if it keeps the evidence.
pub fn keeping(take priced: Prices, rows: [Finding]) -> Prices {
  for child in 0..priced.rows.size {
    own = rows.filter(row => row.spelling == child)
    if not is_possible(:coinage, own) { priced.rows[child].coinage = none }
    for parent in 0..priced.rows.size {
      if not is_possible(:parent(parent), own) { priced.rows[child].parents[parent] = none }
    }
  }

  priced
}

fn is_possible(origin: Origin, own: [Finding]) -> Bool {
  named = own.filter(row => row.is_attested).map(row => row.origin)
  denied = own.filter(row => not row.is_attested).map(row => row.origin)
  (named.is_empty() or named.has(origin)) and not denied.has(origin)
}

// An old module with arbitrary low prices, and an arbitrary tree that keeps the rules.
pub data RandomModule { seed: u64 }

fn RandomModule.draw(self, question: Str, below: Int) -> Int {
  var seed = @seed
  for byte in question.bytes { seed = seed *% 257 +% u64(byte) }
  var rng = random.new(seed)
  rng.below(below)
}

pub RandomModule is OldModule {
  fn coinage_price(self, word: Str) -> u32 { u32(1 + @draw(word, 4)) }

  fn change_price(self, parent: Str, child: Str) -> u32 { u32(@draw("{parent}>{child}", 4)) }

  fn attach_in_date_order(self, words: [Spelling]) -> List<Size?> {
    List.filled_by(words.size, child => {
      parent = @draw("parent of {child}", child + 1)
      is_possible =
        parent < child and words[parent].first_seen.earliest <= words[child].first_seen.latest
      if is_possible { Size.of(parent) } else { none }
    })
  }
}

// A model of `--as-of`, which deletes rows from copies of the two files.

// The list as a researcher would write it.
pub fn list_text(listed: [Spelling]) -> Text {
  list_header
    + listed
      .map(word => {
        (earliest, latest) = word.dates.cut_text(" to ")
        "{word.text},{earliest},{latest else earliest}\n"
      })
      .join("")
}

// The evidence as a researcher would write it for just the `kept` spellings.
pub fn trimmed_rows(found: [Finding], listed: [Spelling], kept: [Spelling]) -> Text {
  usable = found.filter(row => not (row.origin is :parent(parent) and not kept.has(listed[parent])))

  var text = ""
  for row in found {
    word = listed[row.spelling]
    if not kept.has(word) { continue }

    start = if row.is_attested { "{word.text}," } else { "{word.text},not " }
    has_source = usable.any(other => other.is_attested and other.spelling == row.spelling)
    if usable.has(row) {
      text += match row.origin {
        :coinage => "{start}coined,\n"
        :parent(parent) => "{start}from,{listed[parent].text}\n"
      }
    } else if row.is_attested and not has_source {
      text += "{start}coined,\n{start}not coined,\n"  // Together these leave it no origin.
    }
  }

  text
}

// The attested links from a parent that's left out to one of the `named` spellings, unless they're
// ruled out too.
pub fn cut_links(
  found: [Finding],
  listed: [Spelling],
  kept: [Spelling],
  named: [Spelling],
) -> List<(Str, Str)> {
  var links = List<(Str, Str)>()
  for spelling, child in listed {
    for position, parent in listed {
      row = Finding { spelling, origin: :parent(position), is_attested: true }
      stands = found.has(row) and not found.has(Finding { ..row, is_attested: false })
      if stands and named.has(child) and not kept.has(parent) {
        links.push((child.text, parent.text))
      }
    }
  }

  links
}
