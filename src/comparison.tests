import ./helpers { compare_rows }
import ./model { RandomModule, all_cheapest, random_spellings }
import ./prices { Price, Row }

test "overlapping ranges let the new tree reverse the old one's order" {
  both = compare_rows("sooo,2000,2004\nso,2002,2006")
  expect both.old_tree.origins == [:coinage, :parent(0)]
  expect both.new_tree.origins == [:parent(1), :coinage]
  expect (both.priced.total(both.old_tree), both.priced.total(both.new_tree)) == (12, 8)
}

test "a cheaper parent is passed over if it's definitely later" {
  expect compare_rows("sooo,2000,2001\nso,2002,2006").new_tree.origins == [:coinage, :parent(0)]
}

test "an old tree that's as cheap as any is kept" {
  both = compare_rows(each("pls,2000,2004\nplz,2002,2006", "pls,2002,2006\nplz,2000,2004"))
  expect both.new_tree.origins == both.old_tree.origins
  expect both.alternatives.all(others => others.size == 1)
}

test "an old tree that breaks a rule is refused" {
  rows = "sooo,2000,2001\nso,2002,2006"
  OldModule.attach_in_date_order.answer_next([1, 0])
  expect compare_rows(rows) fails OldTreeError.not_a_tree
  OldModule.attach_in_date_order.answer_next([1, none])
  expect compare_rows(rows) fails OldTreeError.misfit
  OldModule.attach_in_date_order.answer_next([none])
  expect compare_rows(rows) fails OldTreeError.misfit
}

type Letter = a | o | s | z
type Years = Int where 0 <= it <= 4
data Sighting { letters: List<Letter>, start: Years, length: Years }

test "any list of spellings can be compared, and its order doesn't change the lowest cost" (
  sightings: List<Sighting>,
) {
  set_time_limit(120s)  // Python prices every pair.
  var rows = Map<Text, Text>()
  for seen in sightings {
    word = "y{seen.letters.map(letter => letter.name).join("")}"
    rows[word] = "{word},{2000 + seen.start},{2000 + seen.start + seen.length}"
  }

  forward = compare_rows(rows.values().join("\n"))
  backward = compare_rows(rows.values().reversed().join("\n"))
  expect forward.priced.total(forward.new_tree) == backward.priced.total(backward.new_tree)
}

fn quoted_row(words: [Spelling], word: Spelling) -> Row {
  var parents = List<Price?>()
  for parent in words {
    is_ruled_out = parent == word or word.first_seen.latest < parent.first_seen.earliest
    parents.push(if is_ruled_out { none } else { OldModule.change_price(parent.text, word.text) })
  }

  Row { coinage: OldModule.coinage_price(word.text), parents }
}

test "the prices and the old tree are the old module's, and the rest is what trying every tree finds" {
  for seed in 0..600 {
    with OldModule = RandomModule { seed: u64(seed) } {
      words = random_spellings(u64(seed), seed % 7)
      both = compare(words)
      expect both.priced.rows == words.map(word => quoted_row(words, word))
      for child, parent in OldModule.attach_in_date_order(words) {
        expect both.old_tree.origins[child] == (parent.map(at => Origin.parent(at)) else :coinage)
      }

      best = all_cheapest(both.priced)
      expect best.has(both.new_tree.origins)
      for child, others in both.alternatives {
        listed = others + [both.new_tree.origins[child]]
        expect Set.of(listed) == Set.of(best.map(origins => origins[child]))
        expect Set.of(listed).size == listed.size
      }
    }
  }
}
