import ./helpers { revise_rows }
import ./model {
  RandomModule, all_cheapest, count_shared, keeping, random_findings, random_spellings,
}
import ./old_module { OldModule }

test "an attested link turns its parent's link around" {
  revised = revise_rows("so,2000,2005\nsooo,2000,2005", "so,from,sooo")
  expect revised.both.new_tree.origins == [:coinage, :parent(0)]
  expect revised.tree.origins == [:parent(1), :coinage]
}

test "a tie that the evidence settles is no longer an alternative" {
  revised = revise_rows("pls,2000,2004\nplz,2002,2006", "plz,not coined,")
  expect revised.both.alternatives == [[:parent(1)], [:coinage]]
  expect revised.tree.origins == [:coinage, :parent(0)]
  expect revised.alternatives.all(others => others.is_empty())
}

test "with no evidence, the tree and its alternatives are the new tree's" {
  for seed in 0..300 {
    with OldModule = RandomModule { seed: u64(seed) } {
      both = comparison.compare(random_spellings(u64(seed), seed % 13))
      revised = revise(both, Evidence.of([]))
      expect revised.tree.origins == both.new_tree.origins
      expect revised.alternatives == both.alternatives
    }
  }
}

test "the tree and its alternatives are what trying every tree finds" {
  for seed in 0..2000 {
    with OldModule = RandomModule { seed: u64(seed) } {
      words = random_spellings(u64(seed), seed % 7)
      rows = random_findings(u64(seed), words)
      both = comparison.compare(words)
      best = all_cheapest(keeping(both.priced, rows))
      expect Evidence.of(rows).untraceable(words).is_empty() == not best.is_empty()
      if best.is_empty() { continue }

      revised = revise(both, Evidence.of(rows))
      expect best.has(revised.tree.origins)
      expect count_shared(revised.tree.origins, both.new_tree.origins)
        == best.map(origins => count_shared(origins, both.new_tree.origins)).max()
      for child, others in revised.alternatives {
        listed = others + [revised.tree.origins[child]]
        expect Set.of(listed) == Set.of(best.map(origins => origins[child]))
        expect Set.of(listed).size == listed.size
      }
    }
  }
}
