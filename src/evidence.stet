// Which links the findings leave open, and whether those are enough for a tree.
part proofs/evidence

import ./chronology { fits }
import ./findings { Finding }
import ./prices
import ./reach { Links, is_closed, is_forced, is_valid, leads, reached }
import ./spellings { Spelling, is_definitely_later }
import ./trees { Origin, Subset, Tree }

pub type Evidence {
  pub readonly findings: Set<Finding>,
  sourced: Set<Size>,  // The spellings that have a `from` or `coined` row.
}
  claim every child: Size {
    @sourced.has(child)
      == any finding in @findings { finding.is_attested and finding.spelling == child }
  }

pub fn Evidence.of(findings: [Finding]) -> Evidence {
  claim every finding: Finding { result.findings.has(finding) == findings.has(finding) }
  claim never panics
  claim terminates

  var sourced = Set<Size>()
  for at, finding in findings {
    invariant every child: Size {
      sourced.has(child)
        == any done in findings[..at] { done.is_attested and done.spelling == child }
    }

    if finding.is_attested { sourced.add(finding.spelling) }
  }

  Evidence { findings: Set.of(findings), sourced }
}

// No row rules the origin out, and if any of the spelling's origins are attested, this is one.
pub spec fn Evidence.agrees_with(self, child: Int, origin: Origin) -> Bool {
  every finding in @findings {
    if finding.spelling == child {
      if finding.is_attested {
        any source in @findings {
          source.is_attested and source.spelling == child and source.origin == origin
        }
      } else {
        finding.origin != origin
      }
    }
  }
}

pub spec fn Evidence.is_kept_by(self, tree: Tree) -> Bool {
  every child, origin in tree.origins { @agrees_with(child, origin) }
}

pub fn Evidence.attests(self, child: Size, origin: Origin) -> Bool {
  @findings.has(Finding { spelling: child, origin, is_attested: true })
}

pub fn Evidence.allows(self, child: Size, origin: Origin) -> Bool {
  claim result == @agrees_with(child, origin)

  if @findings.has(Finding { spelling: child, origin, is_attested: false }) { return false }
  not @sourced.has(child) or @attests(child, origin)
}

// The dates and the evidence both allow the link.
pub spec fn Evidence.leaves_open(self, spellings: [Spelling], child: Int, origin: Origin) -> Bool {
  spellings.get(child) is some(word)
    and @agrees_with(child, origin)
    and if origin is :parent(parent) {
      spellings.get(parent) is some(source) and not is_definitely_later(source, word)
    }
}

// Open links lead back from the spelling to a fresh coinage, by way of at most `steps` parents.
pub spec fn Evidence.traces(self, spellings: [Spelling], child: Int, steps: Int) -> Bool {
  decreases steps

  @leaves_open(spellings, child, :coinage)
    or (steps > 0 and any parent: Size {
      @leaves_open(spellings, child, :parent(parent)) and @traces(spellings, parent, steps - 1)
    })
}

// Any number, where `any steps: Int` would stop at 64 bits.
pub spec data Steps { count: Int }

pub spec fn Evidence.can_trace(self, spellings: [Spelling], child: Int) -> Bool {
  any steps: Steps { @traces(spellings, child, steps.count) }
}

pub spec fn Evidence.can_trace_all(self, spellings: [Spelling]) -> Bool {
  every child in 0..spellings.size { @can_trace(spellings, child) }
}

// Evidence that no tree keeps, and the spellings that it cuts off from every fresh coinage.
pub data NoTree { evidence: Evidence, untraceable: List<Size> }

// Returns the evidence if some tree of these spellings keeps it.
pub fn accept(rows: [Finding], spellings: [Spelling]) -> Evidence {
  claim if succeeds {
    result == Evidence.of(rows) and result.can_trace_all(spellings)
  }

  // Good rows are refused only when no tree keeps them.
  claim every tree: Tree {
    if fits(tree, spellings) and Evidence.of(rows).is_kept_by(tree) { succeeds }
  }

  evidence = Evidence.of(rows)
  untraceable = evidence.untraceable(spellings)
  proof any_tree_traces_all(evidence, spellings)
  if not untraceable.is_empty() { fail NoTree { evidence, untraceable } }
  evidence
}

// The spellings that can't be traced back to a fresh coinage. No prices are needed to find them.
pub fn Evidence.untraceable(self, spellings: [Spelling]) -> List<Size> {
  require spellings.size <= prices.max_spellings
  claim every child: Size {
    result.has(child) == (child < spellings.size and not @can_trace(spellings, child))
  }

  claim every at in 1..result.size { result[at - 1] < result[at] }
  claim never panics
  claim terminates

  all = List.filled_by(spellings.size, child => Size(child))
  coinages = all.filter(child => @allows(child, :coinage))
  links = @open_links(spellings)
  is_passable = List.filled(spellings.size, true)
  is_traced = reached(links, coinages, is_passable)
  proof reached_is_traceable(self, spellings, links, coinages, is_passable, is_traced)
  all.filter(child => not is_traced[child])
}

// For each spelling, those that may be its children.
fn Evidence.open_links(self, spellings: [Spelling]) -> Links {
  proved require spellings.size <= prices.max_spellings
  claim is_valid(result) and @has_links(spellings, result)

  List.filled_by(spellings.size, parent => @open_children(spellings, parent))
}

fn Evidence.open_children(self, spellings: [Spelling], parent: Size) -> List<u32> {
  proved require parent < spellings.size <= prices.max_spellings
  claim every child in result { @leaves_open(spellings, child, :parent(parent)) }
  claim every child in 0..spellings.size {
    if @leaves_open(spellings, child, :parent(parent)) { result.has(u32(child)) }
  }

  var children = List<u32>()
  for child, word in spellings {
    is_in_time = not spellings[parent].is_definitely_later_than(word)
    if is_in_time and @allows(child, :parent(parent)) { children.push(u32(child)) }
  }

  children
}
