// Measures how long one piece was in one state, wherever the piece is placed.
part proofs/meter

import ./stretches { Stretch }
import ./temperature { State }
import ./totals { Period }
import ./windows { Window, Windows }

pub type Meter { runs: List<Run> }
  claim are_runs(@runs)

// A stretch, in seconds from its piece's start, with the total length of the runs before it.
data Run { from: Int, to: Int, earlier: Int }

spec fn are_runs(runs: [Run]) -> Bool {
  (every run in runs { 0 <= run.from <= run.to })
    and (every j in 0..runs.size {
      every i in 0..j { runs[i].to <= runs[j].from }
    })
    and every i in 0..runs.size { runs[i].earlier == total_length(runs[..i]) }
}

spec fn total_length(runs: [Run]) -> Int { runs.sum(run => run.to - run.from) }

spec fn in_run(runs: [Run], offset: Int) -> Bool {
  any run in runs { run.from <= offset < run.to }
}

spec fn length_before(runs: [Run], offset: Int) -> Int {
  runs.sum(run => max(min(offset, run.to) - run.from, 0))
}

// Whether the piece was in the state, `offset` seconds after it began.
pub spec fn Meter.holds(self, offset: Int) -> Bool { in_run(@runs, offset) }

pub spec fn Meter.ends_by(self, offset: Int) -> Bool {
  every run in @runs { run.to <= offset }
}

// The seconds of the period that the piece was in the state, if it began at `start`.
pub spec fn Meter.seconds(self, period: Period, start: Int) -> Int {
  length_before(@runs, period.to - start) - length_before(@runs, period.from - start)
}

pub fn Meter.new(piece: [Stretch], state: State) -> Meter {
  proved require piece.size > 0, stretches.covers(piece, piece[0].from, piece[piece.size - 1].to)
  claim result.ends_by(piece[piece.size - 1].to - piece[0].from)
  claim every offset: Int {
    result.holds(offset) == stretches.labels(piece, piece[0].from + offset, state)
  }

  origin = piece[0].from
  var runs = List<Run>(), earlier = 0
  for at, stretch in piece {
    invariant are_runs(runs) and earlier == total_length(runs)
    invariant every run in runs { at > 0 and run.to <= piece[at - 1].to - origin }

    if stretch.state != state { continue }
    runs.push(Run { from: stretch.from - origin, to: stretch.to - origin, earlier })
    earlier += stretch.to - stretch.from
  }

  Meter { runs }
}

fn Meter.until(self, offset: Int) -> Int {
  claim result == length_before(@runs, offset)

  begun = @runs.partition_point(run => run.from < offset)
  proof only_last_is_cut(@runs, begun, offset)
  if begun == 0 { return 0 }

  last = @runs[begun - 1]
  last.earlier + min(offset, last.to) - last.from
}

pub fn Meter.inside(self, period: Period, start: Int) -> Int {
  claim result == @seconds(period, start)

  @until(period.to - start) - @until(period.from - start)
}

// As the piece moves later, its time inside can only stop falling, or start to rise, where a run
// has just left by the period's end or is about to enter by its start.
pub fn Meter.least_inside(self, period: Period, starts: Windows) -> Int {
  require not starts.is_empty()
  claim any start: Int { starts.holds(start) and result == @seconds(period, start) }
  claim every start: Int {
    if starts.holds(start) { result <= @seconds(period, start) }
  }

  var least = @inside(period, starts.earliest())
  for window in starts.all {
    least = min(least, min(@inside(period, window.first), @inside(period, window.last)))
  }

  for at, run in @runs {
    invariant every window in starts.all { @is_floor_at_ends(period, window, least) }
    invariant every done in @runs[..at] { @is_floor_at_turns(period, starts, done, least) }

    for start in [period.to - run.from, period.from - run.to] {
      time = @inside(period, start)
      if time < least and starts.all.any(window => window.has(start)) { least = time }
    }
  }

  prove every window in starts.all {
    every start in window.first..=window.last { least <= @seconds(period, start) }
  } by {
    floor_holds_between(self, period, starts, window, least, start)
  }

  least
}
