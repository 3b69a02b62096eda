// Words the refusal of evidence that no tree keeps.
import ./cutoff { Family }
import ./evidence { Evidence, NoTree }
import ./findings { Finding }

pub fn explain(refused: NoTree, family: Family) -> Text {
  names = refused.untraceable.map(child => quote(family, child)).join(", ")
  var text = if family.as_of is some(date) { "as of {date}, " } else { "" }
  text += "no tree keeps the evidence: {names} can't be traced back to a fresh coinage"
  for (child, parent) in cut_links(refused.evidence, refused.untraceable, family) {
    text += "; {quote(family, child)} is attested from {quote(family, parent)}, which is left out"
  }

  text
}

fn quote(family: Family, position: Size) -> Text { "\"{family.spellings[position].text}\"" }

// The links to these `children` that are attested and not ruled out, but whose parents are left
// out. Each is a child and its parent, and they're in that order.
fn cut_links(evidence: Evidence, children: [Size], family: Family) -> List<(Size, Size)> {
  claim every child: Size {
    every parent: Size {
      attested = Finding { spelling: child, origin: :parent(parent), is_attested: true }
      result.has((child, parent))
        == (children.has(child)
          and family.is_left_out(parent)
          and evidence.findings.has(attested)
          and not evidence.findings.has(Finding { ..attested, is_attested: false }))
    }
  }

  wanted = Set.of(children)
  var links = evidence.findings.filter_map(finding => {
    :parent(parent) = finding.origin else return none
    is_cut = finding.is_attested and family.is_left_out(parent) and wanted.has(finding.spelling)
    if is_cut and evidence.allows(finding.spelling, finding.origin) {
      (finding.spelling, parent)
    } else {
      none
    }
  })

  links.sort()
  links
}
