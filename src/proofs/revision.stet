// Why the restricted prices allow some tree, and just the trees that keep the evidence.
part of revision

spec fn is_restricted_row(row: Row, open: Row, child: Int, evidence: Evidence) -> Bool {
  open.parents.size == row.parents.size and every origin: Origin {
    if evidence.agrees_with(child, origin) {
      open.price(origin) == row.price(origin)
    } else {
      open.price(origin) is none
    }
  }
}

spec fn is_restricted(priced: Prices, open: Prices, evidence: Evidence) -> Bool {
  open.rows.size == priced.rows.size and every child, row in priced.rows {
    is_restricted_row(row, open.rows[child], child, evidence)
  }
}

// A member's line leaves the set somewhere on its way back to a coinage.
proof fn traced_set_has_way_in(
  both: Comparison,
  open: Prices,
  evidence: Evidence,
  set: Subset,
  member: Int,
  steps: Int,
) {
  require is_restricted(both.priced, open, evidence)
  claim if set.has(member) and evidence.traces(both.spellings, member, steps) {
    open.has_way_into(set)
  }

  decreases steps

  if set.has(member) and evidence.leaves_open(both.spellings, member, :coinage) {
    // A coinage is a way into any set.
    prove open.offer(member, :coinage) is not none
  } else if set.has(member) and steps > 0 {
    prove every parent: Size {
      if evidence.leaves_open(both.spellings, member, :parent(parent))
          and evidence.traces(both.spellings, parent, steps - 1) {
        open.has_way_into(set)
      }
    } by {
      if set.has(parent) {
        traced_set_has_way_in(both, open, evidence, set, parent, steps - 1)
      } else {
        prove open.offer(member, :parent(parent)) is not none
      }
    }
  }
}

proof fn restriction_is_rooted(both: Comparison, open: Prices, evidence: Evidence) {
  require is_restricted(both.priced, open, evidence) and evidence.can_trace_all(both.spellings)
  claim open.is_rooted()

  prove every set: Subset {
    every member: Int {
      every steps: Steps {
        if set.has(member) and evidence.traces(both.spellings, member, steps.count) {
          open.has_way_into(set)
        }
      }
    }
  } by {
    traced_set_has_way_in(both, open, evidence, set, member, steps.count)
  }
}

proof fn candidates_are_allowed(both: Comparison, open: Prices, evidence: Evidence, tree: Tree) {
  require is_restricted(both.priced, open, evidence)
  claim open.allows(tree) == is_candidate(tree, both, evidence)
  claim if open.allows(tree) { open.cost(tree) == both.priced.cost(tree) }

  prove both.priced.allows(tree) == fits(tree, both.spellings)

  if open.allows(tree) {
    prove every child in 0..open.rows.size {
      open.paid(tree, child) == both.priced.paid(tree, child)
    }
  }
}
