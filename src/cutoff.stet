// Which spellings a family had at a date.
import time { Date }
import ./spellings { Spelling, parse_period }

pub data Cutoff {
  last_day: Date,
  written: Text,  // The date as it was given, such as "2002-05".
}

pub Cutoff is Shown {
  fn text(self) -> Text { @written }
}

pub Cutoff is FromText {
  misfit = "has to be a date such as 2009, 2009-03 or 2009-03-14"

  fn read(text: Str) -> Cutoff? {
    Cutoff { last_day: (try parse_period(text)).latest, written: text }
  }
}

pub data Split { staying: List<Spelling>, left_out: List<Spelling> }

// With no cutoff, no spelling is too late.
pub spec fn is_too_late(word: Spelling, as_of: Cutoff?) -> Bool {
  as_of is some(cutoff) and cutoff.last_day < word.first_seen.earliest
}

// The list with the rows of the later spellings deleted.
pub spec fn trimmed(listed: [Spelling], as_of: Cutoff?) -> [Spelling] {
  listed.filter(word => not is_too_late(word, as_of))
}

pub fn split(listed: [Spelling], as_of: Cutoff?) -> Split {
  claim result.staying == trimmed(listed, as_of)
  claim if as_of is none { result.staying == listed and result.left_out.is_empty() }
  claim never panics

  // A spelling that was certainly in use by the date is never missing from its family.
  claim every word in listed {
    if as_of is some(date) and word.first_seen.latest <= date.last_day { result.staying.has(word) }
  }

  // No spelling is lost, which would make a bad row of any evidence that names it.
  claim is_permutation(result.staying + result.left_out, listed)

  cutoff = as_of else return Split { staying: listed, left_out: [] }
  Split {
    staying: listed.filter(word => word.first_seen.earliest <= cutoff.last_day),
    left_out: listed.filter(word => word.first_seen.earliest > cutoff.last_day),
  }
}
