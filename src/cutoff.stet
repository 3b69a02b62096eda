// Which spellings a family had at a date.
import time { Date }
import ./spellings { Spelling, parse_period }

pub data Cutoff { last_day: Date }

pub Cutoff is Shown {
  fn text(self) -> Text { "{@last_day}" }
}

pub Cutoff is FromText {
  misfit = "has to be a date such as 2009, 2009-03 or 2009-03-14"

  fn read(text: Str) -> Cutoff? { Cutoff { last_day: (try parse_period(text)).latest } }
}

pub data Split { staying: List<Spelling>, left_out: List<Spelling> }

// With no cutoff, every spelling stays.
pub fn split(listed: [Spelling], as_of: Cutoff?) -> Split {
  cutoff = as_of else return Split { staying: listed, left_out: [] }
  Split {
    staying: listed.filter(word => word.first_seen.earliest <= cutoff.last_day),
    left_out: listed.filter(word => word.first_seen.earliest > cutoff.last_day),
  }
}
