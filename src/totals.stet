// Adds up the period's time in range, out of range and unknown.
//
// A piece may lie partly outside the period, so what it adds depends on where it's placed. The
// totals for in range and out of range are each the least that any placement gives.
import ./meter { Meter }
import ./order { Bound }
import ./stamps { Stamp }
import ./stretches { Stretch }

// From `from` until just before `to`, in real time.
pub data Period { from: Stamp, to: Stamp } where from <= to

pub fn Period.length(self) -> Int { @to - @from }

// These are in seconds.
pub data Totals { in_range: Size, out_of_range: Size, unknown: Size }

pub fn Totals.least_outside(self) -> Int { @out_of_range }
pub fn Totals.greatest_outside(self) -> Int { @out_of_range + @unknown }

// `pieces` has each piece's stretches.
pub fn of(pieces: [List<Stretch>], bounds: [Bound], period: Period) -> Totals {
  require pieces.size == bounds.size
  proved require order.is_tight(bounds)
  proved require every i in 0..pieces.size { stretches.lasts(pieces[i], bounds[i].length) }
  claim result.in_range + result.out_of_range + result.unknown == period.to - period.from

  // Only time in range is left out of the worst case.
  claim result.greatest_outside() == period.to - period.from - result.in_range

  in_range = least_time(pieces.map(piece => Meter(piece, :in_range)), bounds, period)
  out_of_range = least_time(pieces.map(piece => Meter(piece, :out_of_range)), bounds, period)
  Totals { in_range, out_of_range, unknown: period.length() - in_range - out_of_range }
}

// In any placement, call the first piece that runs past the period's end the pivot. Moving those
// before it earlier, or those after it later, can only take time out of the period. So the least is
// found by trying each piece as the pivot, with the others as far from it as they can go.
fn least_time(meters: [Meter], bounds: [Bound], period: Period) -> Int {
  late = List.filled_by(meters.size, at => meters[at].inside(period, bounds[at].starts.latest()))
  var before = 0, after = late.sum(), least = after
  for pivot, each in meters {
    after -= late[pivot]
    least = min(least, before + each.least_inside(period, bounds[pivot].starts) + after)
    before += each.inside(period, bounds[pivot].starts.earliest())
  }

  least
}
