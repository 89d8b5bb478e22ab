// Bounds pieces by their order in the log.
import ./windows { Windows }

// A piece moves as a whole, so the real time of its first reading, its start, places all of it.
pub data Bound { length: Size, starts: Windows }

// Whether the pieces may have begun at `starts`: each within its bound, and after the one before.
pub spec fn allows(bounds: [Bound], starts: [Int]) -> Bool {
  starts.size == bounds.size
    and (every i in 0..bounds.size { bounds[i].starts.holds(starts[i]) })
    and every i in 1..bounds.size { starts[i - 1] + bounds[i - 1].length <= starts[i] }
}

// Whether `bounds` allow no placement that `wider` doesn't.
pub spec fn are_within(bounds: [Bound], wider: [Bound]) -> Bool {
  every starts: [Int] {
    if allows(bounds, starts) { allows(wider, starts) }
  }
}

// Whether the pieces can all begin at their earliest, and all at their latest.
pub spec fn is_tight(bounds: [Bound]) -> Bool {
  (every bound in bounds { not bound.starts.is_empty() })
    and (every i in 1..bounds.size { fits_early(bounds[i - 1], bounds[i]) })
    and every i in 1..bounds.size { fits_late(bounds[i - 1], bounds[i]) }
}

spec fn fits_early(bound: Bound, next: Bound) -> Bool {
  bound.starts.lowest() + bound.length <= next.starts.lowest()
}

spec fn fits_late(bound: Bound, next: Bound) -> Bool {
  bound.starts.highest() + bound.length <= next.starts.highest()
}

// The placement that starts one piece at `start`, and moves the others as far from it as they go.
pub spec fn spread(bounds: [Bound], pivot: Int, start: Int) -> [Int] {
  range_list(0, bounds.size).map(i => if i < pivot {
    bounds[i].starts.lowest()
  } else if i == pivot {
    start
  } else {
    bounds[i].starts.highest()
  })
}

// Every start that tight bounds hold belongs to a placement.
pub proof fn spread_is_allowed(bounds: [Bound], pivot: Int, start: Int) {
  require is_tight(bounds), 0 <= pivot < bounds.size, bounds[pivot].starts.holds(start)
  claim allows(bounds, spread(bounds, pivot, start))
}

pub proof fn later_pieces_follow(bounds: [Bound], starts: [Int], at: Int, later: Int) {
  require allows(bounds, starts), 0 <= at < later < bounds.size
  claim starts[at] + bounds[at].length <= starts[later]

  if at + 1 < later { later_pieces_follow(bounds, starts, at, later - 1) }
}

pub spec fn same_lengths(a: [Bound], b: [Bound]) -> Bool {
  a.size == b.size and every i in 0..a.size { a[i].length == b[i].length }
}

// Narrows each bound to leave room for the other pieces. Returns false if they can't all fit.
pub fn tighten(edit bounds: List<Bound>) -> Bool {
  claim if result { is_tight(bounds) }
  claim same_lengths(bounds, old bounds)
  claim every starts: [Int] { allows(bounds, starts) == allows(old bounds, starts) }
  claim result or every starts: [Int] { not allows(old bounds, starts) }

  if bounds.any(bound => bound.starts.is_empty()) { return false }

  for at in 1..bounds.size {
    invariant every i in 1..min(at, bounds.size) { fits_early(bounds[i - 1], bounds[i]) }

    begin_after_previous(edit bounds, at)
    if bounds[at].starts.is_empty() { return false }
  }

  // This can't empty a bound, since each earliest start leaves room for the next one's.
  for at in reverse 1..bounds.size {
    invariant every bound in bounds { not bound.starts.is_empty() }
    invariant every i in 1..bounds.size { fits_early(bounds[i - 1], bounds[i]) }

    end_before_next(edit bounds, at - 1)
  }

  true
}

spec fn changes_only_starts(before: [Bound], after: [Bound], at: Int) -> Bool {
  same_lengths(before, after) and every i in 0..before.size { i == at or after[i] == before[i] }
}

fn begin_after_previous(edit bounds: List<Bound>, at: Int) {
  require 1 <= at < bounds.size
  claim changes_only_starts(old bounds, bounds, at)
  claim bounds[at].starts.is_empty() or fits_early(bounds[at - 1], bounds[at])
  claim every starts: [Int] { allows(bounds, starts) == allows(old bounds, starts) }

  previous_end = bounds[at - 1].starts.earliest() + bounds[at - 1].length
  bounds[at].starts = bounds[at].starts.within(previous_end, bounds[at].starts.latest())
}

fn end_before_next(edit bounds: List<Bound>, at: Int) {
  require 0 <= at < bounds.size - 1
  proved require not bounds[at].starts.is_empty(), not bounds[at + 1].starts.is_empty()
  proved require fits_early(bounds[at], bounds[at + 1])
  claim changes_only_starts(old bounds, bounds, at)
  claim not bounds[at].starts.is_empty() and fits_late(bounds[at], bounds[at + 1])
  claim bounds[at].starts.lowest() == (old bounds)[at].starts.lowest()
  claim every starts: [Int] { allows(bounds, starts) == allows(old bounds, starts) }

  last_start = bounds[at + 1].starts.latest() - bounds[at].length
  bounds[at].starts = bounds[at].starts.within(bounds[at].starts.earliest(), last_start)
}
