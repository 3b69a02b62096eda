// The evidence tree, beside the comparison that it revises.
part proofs/revision

import ./cheapest { cheapest_tree }
import ./chronology { fits }
import ./comparison { Comparison }
import ./evidence { Evidence, Steps }
import ./prices { Prices, Row }
import ./ties { cheapest_origins, other_origins }
import ./trees { Origin, Subset, Tree }

pub type Revision {
  pub readonly both: Comparison,
  pub readonly evidence: Evidence,
  pub readonly tree: Tree,
  pub readonly alternatives: List<List<Origin>>,  // To each spelling's link in this tree.
}
  claim is_candidate(@tree, @both, @evidence)
  claim every rival: Tree {
    if is_candidate(rival, @both, @evidence) {
      @both.priced.cost(@tree) <= @both.priced.cost(rival)
    }
  }
  // Whatever else the rows say, the researcher never sees a link that one of them called
  // impossible.
  claim every finding in @evidence.findings {
    if not finding.is_attested { @tree.origins.get(finding.spelling) != finding.origin }
  }
  // Evidence never makes a tree cheaper, which the report would have no words for.
  claim @both.priced.cost(@tree) >= @both.priced.cost(@both.new_tree)
  // Of the cheapest candidates, none keeps more of the new tree's links.
  claim every rival: Tree {
    if is_candidate(rival, @both, @evidence)
        and @both.priced.cost(rival) == @both.priced.cost(@tree) {
      rival.count_shared(@both.new_tree.origins) <= @tree.count_shared(@both.new_tree.origins)
    }
  }
  // A link's alternatives are just the other origins that its spelling has in those candidates.
  claim @alternatives.size == @both.spellings.size
  claim every child in 0..@alternatives.size {
    every origin: Origin {
      @alternatives[child].has(origin)
        == (@tree.origins.get(child) != origin and any rival: Tree {
          is_candidate(rival, @both, @evidence)
            and @both.priced.cost(rival) == @both.priced.cost(@tree)
            and rival.origins.get(child) == origin
        })
    }
  }

// The tree keeps the rules about origins and dates, and all of the evidence.
spec fn is_candidate(tree: Tree, both: Comparison, evidence: Evidence) -> Bool {
  fits(tree, both.spellings) and evidence.is_kept_by(tree)
}

pub fn revise(take both: Comparison, take evidence: Evidence) -> Revision {
  proved require evidence.can_trace_all(both.spellings)
  claim result.both == old both and result.evidence == old evidence
  claim never panics
  claim terminates

  open = restricted(both.priced, evidence)
  proof restriction_is_rooted(both, open, evidence)
  prove every rival: Tree {
    open.allows(rival) == is_candidate(rival, both, evidence)
      and if open.allows(rival) { open.cost(rival) == both.priced.cost(rival) }
  } by {
    candidates_are_allowed(both, open, evidence, rival)
  }

  tree = cheapest_tree(open, preferred: both.new_tree.origins)
  alternatives = other_origins(cheapest_origins(open), tree)
  Revision { both, evidence, tree, alternatives }
}

// The same prices, for just the links that the evidence allows.
fn restricted(priced: Prices, evidence: Evidence) -> Prices {
  proved require priced.is_within_limits()
  claim result.is_within_limits() and is_restricted(priced, result, evidence)
  claim never panics

  Prices {
    rows: List.filled_by(priced.rows.size, child => {
      restricted_row(priced.rows[child], child, evidence)
    }),
  }
}

fn restricted_row(row: Row, child: Size, evidence: Evidence) -> Row {
  proved require row.is_within_limits()
  claim result.is_within_limits() and is_restricted_row(row, result, child, evidence)
  claim never panics

  Row {
    coinage: if evidence.allows(child, :coinage) { row.coinage } else { none },
    parents: List.filled_by(row.parents.size, parent => {
      if evidence.allows(child, :parent(parent)) { row.parents[parent] } else { none }
    }),
  }
}
