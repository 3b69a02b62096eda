import ./helpers { parse_evidence, parse_list }
import ./model { all_cheapest, keeping, random_findings, random_spellings }
import ./prices { Prices, Row }

fn words() -> List<Spelling> {
  parse_list("d,2003,2003\nc,2001,2002\nb,2001,2002\na,2000,2000")
}

fn evidence(rows: Str) -> Evidence { Evidence.of(parse_evidence(rows, words())) }

fn origins_of_d(rows: Str) -> List<Origin> {
  origins: List<Origin> = [:coinage, :parent(1), :parent(2), :parent(3)]
  origins.filter(origin => evidence(rows).allows(0, origin))
}

test "attested origins are the only ones, and a row that rules one out wins" {
  expect origins_of_d("c,from,b") == [:coinage, :parent(1), :parent(2), :parent(3)]
  expect origins_of_d("d,from,c\nd,coined,") == [:coinage, :parent(1)]
  expect origins_of_d("d,not from,c\nd,not coined,") == [:parent(2), :parent(3)]
  expect origins_of_d("d,not from,c\nd,from,c\nd,from,a") == [:parent(3)]
  expect origins_of_d("d,coined,\nd,not coined,").is_empty()
}

fn untraceable_names(rows: Str) -> Text {
  evidence(rows).untraceable(words()).map(child => words()[child].text).join(" ")
}

test "a spelling is untraceable if it has no origin, or only untraceable ones" {
  expect untraceable_names("") == ""
  expect untraceable_names("a,not coined,") == "a"
  expect untraceable_names("d,from,c\nd,not from,c") == "d"
  expect untraceable_names("b,from,c\nc,from,b") == "c b"
  expect untraceable_names("b,from,c\nc,from,b\nd,from,b") == "d c b"
  expect untraceable_names("b,from,c\nc,from,b\nd,from,b\nc,from,a") == ""
  expect untraceable_names("a,not coined,\nb,not coined,\nc,not coined,") == "c b a"
}

// Each link that the dates allow is free.
fn free_links(listed: [Spelling]) -> Prices {
  rows = listed.map(word => Row {
    coinage: 0,
    parents: listed.map(parent => {
      is_ruled_out = parent == word or word.first_seen.latest < parent.first_seen.earliest
      if is_ruled_out { none } else { prices.Price.of(0) }
    }),
  })

  Prices { rows }
}

test "the untraceable spellings are a plain model's, and there are none just when there's a tree" {
  var refused = 0
  for seed in 0..2000 {
    listed = random_spellings(u64(seed), seed % 11)
    rows = random_findings(u64(seed), listed)
    open = keeping(free_links(listed), rows)
    lost = Evidence.of(rows).untraceable(listed)
    expect lost == model.untraceable(open)
    if listed.size <= 5 { expect lost.is_empty() == not all_cheapest(open).is_empty() }
    if not lost.is_empty() { refused += 1 }
  }

  expect 400 < refused < 1600
}
