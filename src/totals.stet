// Adds up the period's time in range, out of range and unknown.
//
// A piece may lie partly outside the period, so what it adds depends on where it's placed. The
// totals for in range and out of range are each the least that any placement gives.
import ./order { Bound }
import ./stamps { Stamp }
import ./stretches { Stretch }
import ./temperature { State }

// From `from` until just before `to`, in real time.
pub data Period { from: Stamp, to: Stamp } where from <= to

pub fn Period.length(self) -> Int { @to - @from }

// These are in seconds.
pub data Totals { in_range: Size, out_of_range: Size, unknown: Size }

pub fn Totals.least_outside(self) -> Int { @out_of_range }
pub fn Totals.greatest_outside(self) -> Int { @out_of_range + @unknown }

// `pieces` has each piece's stretches.
pub fn of(pieces: [List<Stretch>], bounds: [Bound], period: Period) -> Totals {
  require pieces.size == bounds.size
  proved require order.is_tight(bounds)
  claim result.in_range + result.out_of_range + result.unknown == period.to - period.from

  // Only time in range is left out of the worst case.
  claim result.greatest_outside() == period.to - period.from - result.in_range

  in_range = least_time(pieces.map(piece => Meter(piece, :in_range)), bounds, period)
  out_of_range = least_time(pieces.map(piece => Meter(piece, :out_of_range)), bounds, period)
  Totals { in_range, out_of_range, unknown: period.length() - in_range - out_of_range }
}

// In any placement, call the first piece that runs past the period's end the pivot. Moving those
// before it earlier, or those after it later, can only take time out of the period. So the least is
// found by trying each piece as the pivot, with the others as far from it as they can go.
fn least_time(meters: [Meter], bounds: [Bound], period: Period) -> Int {
  late = List.filled_by(meters.size, at => meters[at].inside(period, bounds[at].starts.latest()))
  var before = 0, after = late.sum(), least = after
  for pivot, meter in meters {
    after -= late[pivot]
    least = min(least, before + meter.least_inside(period, bounds[pivot]) + after)
    before += meter.inside(period, bounds[pivot].starts.earliest())
  }

  least
}

// Measures how long one piece was in one state.
type Meter { runs: List<Run> }

// A stretch, in seconds from its piece's start, with the total length of the runs before it.
data Run { from: Int, to: Int, earlier: Int }

fn Meter.new(piece: [Stretch], state: State) -> Meter {
  origin = piece[0].from
  var runs = List<Run>(), earlier = 0
  for stretch in piece {
    if stretch.state != state { continue }
    runs.push(Run { from: stretch.from - origin, to: stretch.to - origin, earlier })
    earlier += stretch.to - stretch.from
  }

  Meter { runs }
}

fn Meter.until(self, offset: Int) -> Int {
  begun = @runs.partition_point(run => run.from < offset)
  if begun == 0 { return 0 }

  last = @runs[begun - 1]
  last.earlier + min(offset, last.to) - last.from
}

fn Meter.inside(self, period: Period, start: Int) -> Int {
  @until(period.to - start) - @until(period.from - start)
}

// As the piece moves later, its time inside can only stop falling, or start to rise, where a run
// has just left by the period's end or is about to enter by its start.
fn Meter.least_inside(self, period: Period, bound: Bound) -> Int {
  var least = @inside(period, bound.starts.earliest())
  for window in bound.starts.all {
    least = min(least, min(@inside(period, window.first), @inside(period, window.last)))
  }

  for run in @runs {
    for start in [period.to - run.from, period.from - run.to] {
      time = @inside(period, start)
      if time < least and bound.starts.all.any(window => window.has(start)) { least = time }
    }
  }

  least
}
