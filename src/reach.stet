// Finds the spellings that some links lead to. lib/graph can too, but its claims don't say which.
import ./trees { Subset }

// For each spelling, those that it leads to.
pub type Links = List<List<u32>>

pub spec fn is_valid(links: Links) -> Bool {
  every targets in links {
    every target in targets { target < links.size }
  }
}

pub spec fn leads(links: Links, source: Int, target: Int) -> Bool {
  links.get(source) is some(targets) and any listed in targets { listed == target }
}

pub fn reversed(links: Links) -> Links {
  proved require is_valid(links) and links.size <= u32.max_value()
  claim result.size == links.size and is_valid(result)
  claim every source in 0..links.size {
    every target in 0..links.size {
      leads(result, target, source) == leads(links, source, target)
    }
  }

  claim never panics

  var sources = List.filled(links.size, List<u32>())
  for source, targets in links {
    for at, target in targets {
      invariant every from in 0..links.size {
        every to in 0..links.size {
          leads(sources, to, from)
            == if from == source {
              targets[..at].has(u32(to))
            } else {
              from < source and leads(links, from, to)
            }
        }
      }

      sources[target].push(u32(source))
    }
  }

  sources
}

// The set has each passable spelling that's a start, or that one of its members leads to.
pub spec fn is_closed(links: Links, starts: [Size], is_passable: [Bool], set: Subset) -> Bool {
  (every start in starts {
    if is_passable.get(start) == true { set.has(start) }
  })
    and every source, targets in links {
      every target in targets {
        if set.has(source) and is_passable.get(target) == true { set.has(target) }
      }
    }
}

// Flags the spellings that can be reached from `starts` by way of passable spellings alone.
pub fn reached(links: Links, starts: [Size], is_passable: [Bool]) -> List<Bool> {
  proved require is_valid(links) and is_passable.size == links.size
  proved require every start in starts { start < links.size }
  claim result.size == links.size and every spelling, is_reached in result {
    if is_reached { is_passable[spelling] }
  }

  claim is_closed(links, starts, is_passable, Subset { flags: result })
  claim is_forced(links, starts, is_passable, result)
  claim never panics
  claim terminates

  var is_reached = List.filled(links.size, false), queue = List<Size>()
  for start in starts {
    invariant is_listed(is_reached, queue, is_passable)
      and is_forced(links, starts, is_passable, is_reached)

    visit(start, is_passable, edit is_reached, edit queue)
  }

  var done: Size = 0
  while done < queue.size {
    invariant is_listed(is_reached, queue, is_passable)
      and is_forced(links, starts, is_passable, is_reached)
    invariant every start in starts {
      if is_passable[start] { is_reached[start] }
    }

    invariant done <= queue.size and every source in queue[..done] {
      every target in links[source] {
        if is_passable[target] { is_reached[target] }
      }
    }

    decreases links.size - done

    source = queue[done]
    for at, target in links[source] {
      invariant every seen in links[source][..at] {
        if is_passable[seen] { is_reached[seen] }
      }

      visit(target, is_passable, edit is_reached, edit queue)
    }

    done += 1
  }

  is_reached
}

fn visit(spelling: Size, is_passable: [Bool], edit is_reached: List<Bool>, edit queue: List<Size>) {
  if is_passable[spelling] and not is_reached[spelling] {
    is_reached[spelling] = true
    queue.push(spelling)
  }
}

// Any closed set has all of the flagged spellings.
pub spec fn is_forced(links: Links, starts: [Size], is_passable: [Bool], flags: [Bool]) -> Bool {
  every set: Subset {
    if is_closed(links, starts, is_passable, set) {
      every spelling, is_flagged in flags {
        if is_flagged { set.has(spelling) }
      }
    }
  }
}

// The queue has each flagged spelling once, and they're all passable.
spec fn is_listed(flags: [Bool], queue: [Size], is_passable: [Bool]) -> Bool {
  flags.size == is_passable.size
    and queue.size == flags.count(is_flagged => is_flagged)
    and (every spelling in queue { spelling < flags.size and flags[spelling] })
    and every spelling, is_flagged in flags {
      if is_flagged { is_passable[spelling] and queue.has(spelling) }
    }
}
