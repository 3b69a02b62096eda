// Which spellings a family had at a date.
import time { Date }
import ./spellings { Spelling, parse_period }

pub data Cutoff {
  last_day: Date,
  written: Text,  // The date as it was given, such as "2002-05".
}

pub Cutoff is Shown {
  fn text(self) -> Text { @written }
}

pub Cutoff is FromText {
  misfit = "has to be a date such as 2009, 2009-03 or 2009-03-14"

  fn read(text: Str) -> Cutoff? {
    Cutoff { last_day: (try parse_period(text)).latest, written: text }
  }
}

// With no cutoff, no spelling is too late.
spec fn is_too_late(word: Spelling, as_of: Cutoff?) -> Bool {
  as_of is some(cutoff) and cutoff.last_day < word.first_seen.earliest
}

pub spec fn are_in_time(words: [Spelling], as_of: Cutoff?) -> Bool {
  every word in words { not is_too_late(word, as_of) }
}

// The list with the rows of the later spellings deleted.
pub spec fn trimmed(listed: [Spelling], as_of: Cutoff?) -> [Spelling] {
  listed.filter(word => not is_too_late(word, as_of))
}

// The researcher's whole list, numbered for a date. The spellings that stay come first, so they
// have the same positions here, in the evidence and in the trees. Those that are left out come
// after, where the evidence can name them but no tree can link to them. Both keep the list's order.
pub type Family {
  pub readonly as_of: Cutoff?,
  pub readonly spellings: List<Spelling>,
  staying_count: Size,
} where staying_count <= spellings.size

pub fn Family.of(take listed: List<Spelling>, as_of: Cutoff?) -> Family {
  claim result.as_of == as_of and result.staying() == trimmed(old listed, as_of)
  claim if as_of is none {
    result.staying() == old listed and result.spellings == old listed
  }

  claim never panics

  // A spelling that was certainly in use by the date is never missing from its family.
  claim every word in old listed {
    if as_of is some(date) and word.first_seen.latest <= date.last_day {
      result.staying().has(word)
    }
  }

  // No spelling is lost, which would make a bad row of any evidence that names it.
  claim is_permutation(result.spellings, old listed)

  cutoff = as_of else return Family { as_of, staying_count: listed.size, spellings: listed }
  staying = listed.filter(word => word.first_seen.earliest <= cutoff.last_day)
  var left_out = listed
  left_out.retain(word => word.first_seen.earliest > cutoff.last_day)
  Family { as_of, staying_count: staying.size, spellings: staying + left_out }
}

// The spellings that the trees show.
pub fn Family.staying(self) -> [Spelling] { @spellings[..@staying_count] }

pub fn Family.is_left_out(self, position: Size) -> Bool {
  claim result == (position >= @staying().size)

  position >= @staying_count
}
