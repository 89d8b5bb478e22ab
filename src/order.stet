// Bounds pieces by their order in the log.
import ./windows { Windows }

// A piece moves as a whole, so the real time of its first reading, its start, places all of it.
pub data Bound { length: Size, starts: Windows }

// Whether the pieces may have begun at `starts`: each within its bound, and after the one before.
pub spec fn allows(bounds: [Bound], starts: [Int]) -> Bool {
  starts.size == bounds.size
    and (every i in 0..bounds.size { bounds[i].starts.holds(starts[i]) })
    and every i in 1..bounds.size { starts[i - 1] + bounds[i - 1].length <= starts[i] }
}

// Narrows each bound to leave room for the other pieces. Returns false if they can't all fit.
// Otherwise they can all begin at their earliest, or all at their latest.
pub fn tighten(edit bounds: List<Bound>) -> Bool {
  claim every starts: [Int] { allows(bounds, starts) == allows(old bounds, starts) }
  claim result or every starts: [Int] { not allows(old bounds, starts) }

  if bounds.any(bound => bound.starts.is_empty()) { return false }

  for at in 1..bounds.size {
    begin_after_previous(edit bounds, at)
    if bounds[at].starts.is_empty() { return false }
  }

  // This can't empty a bound, since each earliest start leaves room for the next one's.
  for at in reverse 1..bounds.size { end_before_next(edit bounds, at - 1) }

  true
}

fn begin_after_previous(edit bounds: List<Bound>, at: Int) {
  require 1 <= at < bounds.size
  claim every starts: [Int] { allows(bounds, starts) == allows(old bounds, starts) }

  previous_end = bounds[at - 1].starts.earliest() + bounds[at - 1].length
  bounds[at].starts = bounds[at].starts.within(previous_end, bounds[at].starts.latest())
}

fn end_before_next(edit bounds: List<Bound>, at: Int) {
  require 0 <= at < bounds.size - 1
  claim every starts: [Int] { allows(bounds, starts) == allows(old bounds, starts) }

  last_start = bounds[at + 1].starts.latest() - bounds[at].length
  bounds[at].starts = bounds[at].starts.within(bounds[at].starts.earliest(), last_start)
}
