fn compare_rows(rows: Str) -> Comparison {
  compare(spellings.parse("spelling,earliest,latest\n{rows}"))
}

test "overlapping ranges let the new tree reverse the old one's order" {
  both = compare_rows("sooo,2000,2004\nso,2002,2006")
  expect both.old_tree.origins == [:coinage, :parent(0)]
  expect both.new_tree.origins == [:parent(1), :coinage]
  expect (both.priced.total(both.old_tree), both.priced.total(both.new_tree)) == (12, 8)
}

test "a cheaper parent is passed over if it's definitely later" {
  expect compare_rows("sooo,2000,2001\nso,2002,2006").new_tree.origins == [:coinage, :parent(0)]
}

test "an old tree that's as cheap as any is kept" {
  both = compare_rows(each("pls,2000,2004\nplz,2002,2006", "pls,2002,2006\nplz,2000,2004"))
  expect both.new_tree.origins == both.old_tree.origins
  expect both.alternatives.all(others => others.size == 1)
}

test "an old tree that breaks a rule is refused" {
  rows = "sooo,2000,2001\nso,2002,2006"
  OldModule.attach_in_date_order.answer_next([1, 0])
  expect compare_rows(rows) fails OldTreeError.not_a_tree
  OldModule.attach_in_date_order.answer_next([1, none])
  expect compare_rows(rows) fails OldTreeError.misfit
  OldModule.attach_in_date_order.answer_next([none])
  expect compare_rows(rows) fails OldTreeError.misfit
}

type Letter = a | o | s | z
type Years = Int where 0 <= it <= 4
data Sighting { letters: List<Letter>, start: Years, length: Years }

test "any list of spellings can be compared, and its order doesn't change the lowest cost" (
  sightings: List<Sighting>,
) {
  set_time_limit(120s)  // Python prices every pair.
  var rows = Map<Text, Text>()
  for seen in sightings {
    word = "y{seen.letters.map(letter => letter.name).join("")}"
    rows[word] = "{word},{2000 + seen.start},{2000 + seen.start + seen.length}"
  }

  forward = compare_rows(rows.values().join("\n"))
  backward = compare_rows(rows.values().reversed().join("\n"))
  expect forward.priced.total(forward.new_tree) == backward.priced.total(backward.new_tree)
}
