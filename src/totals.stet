// Adds up the period's time in range, out of range and unknown.
//
// A piece may lie partly outside the period, so what it adds depends on where it's placed. The
// totals for in range and out of range are each the least that any placement gives.
part proofs/totals

import ./lengths { Unit }
import ./meter { Meter }
import ./order { Bound }
import ./stamps { Stamp }
import ./stretches { Stretch }
import ./temperature { State }
import ./true_totals { are_whole }

// From `from` until just before `to`, in real time.
pub data Period { from: Stamp, to: Stamp } where from <= to

pub fn Period.length(self) -> Int { @to - @from }

// Whether the time from `start` to `end` meets the period, if only at one of its ends.
pub fn Period.touches(self, start: Int, end: Int) -> Bool { end >= @from and start <= @to }

// These are in seconds.
pub data Totals { in_range: Size, out_of_range: Size, unknown: Size }

pub fn Totals.least_outside(self) -> Int { @out_of_range }
pub fn Totals.greatest_outside(self) -> Int { @out_of_range + @unknown }
pub fn Totals.period(self) -> Int { @in_range + @out_of_range + @unknown }

// The printed figures agree with each other, whether or not they've been rounded.
claim every totals: Totals {
  totals.in_range + totals.out_of_range + totals.unknown == totals.period()
    and totals.least_outside() == totals.out_of_range
    and totals.greatest_outside() == totals.period() - totals.in_range
}

// Rounding each total to the nearest would overstate what was read, narrow the bounds and spoil the
// sum. So the bounds go outward, and the unknown time and the period follow from them.
pub fn Totals.rounded(self, unit: Unit) -> Totals {
  claim if unit == :minutes { result == self }
  claim are_whole(result, unit)

  // Each moves by less than a tenth of an hour, or two tenths for the unknown time.
  claim 0 <= @in_range - result.in_range < 360
  claim 0 <= @least_outside() - result.least_outside() < 360
  claim 0 <= result.greatest_outside() - @greatest_outside() < 360
  claim 0 <= result.unknown - @unknown < 720
  claim -360 < result.period() - @period() < 360

  (least, greatest) = (unit.round_down(@least_outside()), unit.round_up(@greatest_outside()))
  Totals { in_range: unit.round_down(@in_range), out_of_range: least, unknown: greatest - least }
}

// Whether some piece was in `state` at the real `time`, if the pieces began at `starts`.
pub spec fn was_in(pieces: [List<Stretch>], starts: [Int], time: Int, state: State) -> Bool {
  any i in 0..min(pieces.size, starts.size) {
    pieces[i].size > 0
      and stretches.labels(pieces[i], pieces[i][0].from + (time - starts[i]), state)
  }
}

pub spec fn seconds_in(
  pieces: [List<Stretch>],
  starts: [Int],
  period: Period,
  state: State,
) -> Int {
  range_list(period.from, period.to).count(time => was_in(pieces, starts, time, state))
}

// Whether every placement has this many of the period's seconds in `state`, and one has no more.
pub spec fn is_least(
  seconds: Int,
  pieces: [List<Stretch>],
  bounds: [Bound],
  period: Period,
  state: State,
) -> Bool {
  (every starts: [Int] {
    if order.allows(bounds, starts) { seconds <= seconds_in(pieces, starts, period, state) }
  })
    and any starts: [Int] {
      order.allows(bounds, starts) and seconds == seconds_in(pieces, starts, period, state)
    }
}

// `pieces` has each piece's stretches.
pub fn of(pieces: [List<Stretch>], bounds: [Bound], period: Period) -> Totals {
  require pieces.size == bounds.size
  proved require order.is_tight(bounds)
  proved require every i in 0..pieces.size { stretches.lasts(pieces[i], bounds[i].length) }
  claim result.in_range + result.out_of_range + result.unknown == period.to - period.from

  // Only time in range is left out of the worst case.
  claim result.greatest_outside() == period.to - period.from - result.in_range

  claim is_least(result.in_range, pieces, bounds, period, :in_range)
  claim is_least(result.out_of_range, pieces, bounds, period, :out_of_range)

  in_range = least_in(pieces, bounds, period, :in_range)
  out_of_range = least_in(pieces, bounds, period, :out_of_range)

  // No second is in both states,
  prove every starts: [Int] {
    if order.allows(bounds, starts) { in_range + out_of_range <= period.to - period.from }
  } by {
    states_fit(pieces, bounds, starts, period)
  }

  // so no total is negative, and their types' guards never fail.
  prove 0 <= in_range and 0 <= out_of_range and in_range + out_of_range <= period.to - period.from

  Totals { in_range, out_of_range, unknown: period.length() - in_range - out_of_range }
}

fn least_in(pieces: [List<Stretch>], bounds: [Bound], period: Period, state: State) -> Int {
  proved require pieces.size == bounds.size, order.is_tight(bounds)
  proved require every i in 0..pieces.size { stretches.lasts(pieces[i], bounds[i].length) }
  claim is_least(result, pieces, bounds, period, state)

  meters = pieces.map(piece => Meter(piece, state))
  prove every starts: [Int] {
    if order.allows(bounds, starts) {
      total(meters, starts, period) == seconds_in(pieces, starts, period, state)
    }
  } by {
    total_is_seconds_in(meters, pieces, bounds, starts, period, state)
  }

  least_time(meters, bounds, period)
}

// In any placement, call the first piece that runs past the period's end the pivot. Moving those
// before it earlier, or those after it later, can only take time out of the period. So the least is
// found by trying each piece as the pivot, with the others as far from it as they can go.
fn least_time(meters: [Meter], bounds: [Bound], period: Period) -> Int {
  proved require are_meters_for(meters, bounds), order.is_tight(bounds)
  claim any starts: [Int] {
    order.allows(bounds, starts) and result == total(meters, starts, period)
  }

  claim every starts: [Int] {
    if order.allows(bounds, starts) { result <= total(meters, starts, period) }
  }

  late = List.filled_by(meters.size, at => meters[at].inside(period, bounds[at].starts.latest()))
  var before = 0, after = late.sum(), least = after
  proof all_late(meters, bounds, period, late)
  for pivot, each in meters {
    invariant before == early_total(meters, bounds, period, pivot)
    invariant after == late_total(meters, bounds, period, pivot)
    invariant is_reached(least, meters, bounds, period)
    invariant every tried in 0..pivot { is_floor_at(least, meters, bounds, period, tried) }

    after -= late[pivot]
    proof next_pivot(meters, bounds, period, pivot)
    inside = each.least_inside(period, bounds[pivot].starts)
    proof pivot_is_reached(meters, bounds, period, pivot, inside)
    least = min(least, before + inside + after)
    before += each.inside(period, bounds[pivot].starts.earliest())
  }

  prove every starts: [Int] {
    if order.allows(bounds, starts) { least <= total(meters, starts, period) }
  } by {
    if meters.size > 0 { find_pivot(meters, bounds, starts, period, least, 0) }
  }

  least
}
