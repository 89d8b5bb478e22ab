// Why trying each piece as the pivot finds the least time over all placements.
part of totals

spec fn are_meters_for(meters: [Meter], bounds: [Bound]) -> Bool {
  meters.size == bounds.size and every i in 0..meters.size { meters[i].ends_by(bounds[i].length) }
}

spec fn measures(meters: [Meter], pieces: [List<Stretch>], state: State) -> Bool {
  meters.size == pieces.size and every i in 0..pieces.size {
    pieces[i].size > 0 and every offset: Int {
      meters[i].holds(offset) == stretches.labels(pieces[i], pieces[i][0].from + offset, state)
    }
  }
}

// What the pieces `from..to` add to the period, if the pieces began at `starts`.
spec fn subtotal(meters: [Meter], starts: [Int], period: Period, from: Int, to: Int) -> Int {
  range_list(from, to).sum(i => if 0 <= i < min(meters.size, starts.size) {
    meters[i].seconds(period, starts[i])
  } else {
    0
  })
}

spec fn total(meters: [Meter], starts: [Int], period: Period) -> Int {
  subtotal(meters, starts, period, 0, meters.size)
}

spec fn early_total(meters: [Meter], bounds: [Bound], period: Period, to: Int) -> Int {
  subtotal(meters, bounds.map(bound => bound.starts.lowest()), period, 0, to)
}

spec fn late_total(meters: [Meter], bounds: [Bound], period: Period, from: Int) -> Int {
  subtotal(meters, bounds.map(bound => bound.starts.highest()), period, from, meters.size)
}

spec fn is_reached(seconds: Int, meters: [Meter], bounds: [Bound], period: Period) -> Bool {
  any starts: [Int] {
    order.allows(bounds, starts) and seconds == total(meters, starts, period)
  }
}

// Whether no start for this pivot gives fewer than `least` seconds.
spec fn is_floor_at(
  least: Int,
  meters: [Meter],
  bounds: [Bound],
  period: Period,
  pivot: Int,
) -> Bool {
  0 <= pivot < min(meters.size, bounds.size) and every start: Int {
    if bounds[pivot].starts.holds(start) {
      least
        <= early_total(meters, bounds, period, pivot)
          + meters[pivot].seconds(period, start)
          + late_total(meters, bounds, period, pivot + 1)
    }
  }
}

proof fn all_late(meters: [Meter], bounds: [Bound], period: Period, late: [Int]) {
  require meters.size == bounds.size, late.size == meters.size, order.is_tight(bounds)
  require bounds.size <= 1 << 48
  require every i in 0..late.size {
    late[i] == meters[i].seconds(period, bounds[i].starts.highest())
  }

  claim late.sum() == late_total(meters, bounds, period, 0)
  claim is_reached(late.sum(), meters, bounds, period)
}

proof fn next_pivot(meters: [Meter], bounds: [Bound], period: Period, pivot: Int) {
  require 0 <= pivot < meters.size, meters.size == bounds.size
  claim early_total(meters, bounds, period, pivot + 1)
    == early_total(meters, bounds, period, pivot)
      + meters[pivot].seconds(period, bounds[pivot].starts.lowest())
  claim late_total(meters, bounds, period, pivot + 1)
    == late_total(meters, bounds, period, pivot)
      - meters[pivot].seconds(period, bounds[pivot].starts.highest())
}

proof fn pivot_is_reached(
  meters: [Meter],
  bounds: [Bound],
  period: Period,
  pivot: Int,
  inside: Int,
) {
  require 0 <= pivot < meters.size, meters.size == bounds.size, order.is_tight(bounds)
  require bounds.size <= 1 << 48
  require any start: Int {
    bounds[pivot].starts.holds(start) and inside == meters[pivot].seconds(period, start)
  }

  claim is_reached(
    early_total(meters, bounds, period, pivot)
      + inside
      + late_total(meters, bounds, period, pivot + 1),
    meters,
    bounds,
    period,
  )

  before = early_total(meters, bounds, period, pivot)
  after = late_total(meters, bounds, period, pivot + 1)
  prove every start: Int {
    if bounds[pivot].starts.holds(start) {
      is_reached(before + meters[pivot].seconds(period, start) + after, meters, bounds, period)
    }
  } by {
    starts = order.spread(bounds, pivot, start)
    order.spread_is_allowed(bounds, pivot, start)
    prove subtotal(meters, starts, period, 0, pivot) == before
    prove subtotal(meters, starts, period, pivot + 1, meters.size) == after
  }
}

// Walks on to the first piece that runs past the period's end, or else to the last.
proof fn find_pivot(
  meters: [Meter],
  bounds: [Bound],
  starts: [Int],
  period: Period,
  least: Int,
  pivot: Int,
) {
  require are_meters_for(meters, bounds), order.allows(bounds, starts), 0 <= pivot < meters.size
  require every tried in 0..meters.size { is_floor_at(least, meters, bounds, period, tried) }
  require every i in 0..pivot { starts[i] + bounds[i].length <= period.to }
  decreases meters.size - pivot
  claim least <= total(meters, starts, period)

  if pivot + 1 < meters.size and starts[pivot] + bounds[pivot].length <= period.to {
    find_pivot(meters, bounds, starts, period, least, pivot + 1)
    return
  }

  // The pieces before the pivot are over by the period's end.
  prove every i in 0..pivot {
    meters[i].seconds(period, bounds[i].starts.lowest()) <= meters[i].seconds(period, starts[i])
  } by {
    meter.earlier_is_less(meters[i], period, bounds[i].starts.lowest(), starts[i])
  }

  // Those after it begin too late to add anything.
  prove every i in pivot + 1..meters.size {
    meters[i].seconds(period, bounds[i].starts.highest()) == meters[i].seconds(period, starts[i])
  } by {
    order.later_pieces_follow(bounds, starts, pivot, i)
    meter.none_after_period(meters[i], period, starts[i])
    meter.none_after_period(meters[i], period, bounds[i].starts.highest())
  }

  prove early_total(meters, bounds, period, pivot) <= subtotal(meters, starts, period, 0, pivot)
  prove late_total(meters, bounds, period, pivot + 1)
    == subtotal(meters, starts, period, pivot + 1, meters.size)
}

spec fn any_holds(meters: [Meter], starts: [Int], count: Int, time: Int) -> Bool {
  any i in 0..min(count, min(meters.size, starts.size)) { meters[i].holds(time - starts[i]) }
}

// Pieces don't overlap, so adding up their seconds counts none twice.
proof fn none_is_counted_twice(
  meters: [Meter],
  bounds: [Bound],
  starts: [Int],
  period: Period,
  count: Int,
) {
  require are_meters_for(meters, bounds), order.allows(bounds, starts), 0 <= count <= meters.size
  claim subtotal(meters, starts, period, 0, count)
    == range_list(period.from, period.to).count(time => any_holds(meters, starts, count, time))

  if count == 0 { return }

  last = count - 1
  none_is_counted_twice(meters, bounds, starts, period, last)
  meter.seconds_are_counted(meters[last], period, starts[last])
  prove every time in period.from..period.to {
    every i in 0..last {
      not (meters[i].holds(time - starts[i]) and meters[last].holds(time - starts[last]))
    }
  }
}

proof fn total_is_seconds_in(
  meters: [Meter],
  pieces: [List<Stretch>],
  bounds: [Bound],
  starts: [Int],
  period: Period,
  state: State,
) {
  require are_meters_for(meters, bounds),
    measures(meters, pieces, state),
    order.allows(bounds, starts)
  claim total(meters, starts, period) == seconds_in(pieces, starts, period, state)

  none_is_counted_twice(meters, bounds, starts, period, meters.size)
  count_same(
    range_list(period.from, period.to),
    time => any_holds(meters, starts, meters.size, time),
    time => was_in(pieces, starts, time, state),
  )
}

// No second is in two states, so the least times in and out of range fit in the period together.
proof fn states_fit(pieces: [List<Stretch>], bounds: [Bound], starts: [Int], period: Period) {
  require pieces.size == bounds.size, order.allows(bounds, starts)
  require every i in 0..pieces.size { stretches.lasts(pieces[i], bounds[i].length) }
  claim seconds_in(pieces, starts, period, :in_range)
      + seconds_in(pieces, starts, period, :out_of_range)
    <= period.to - period.from

  prove every i in 0..pieces.size {
    every time in period.from..period.to {
      stamp = pieces[i][0].from + (time - starts[i])
      is_cold = stretches.labels(pieces[i], stamp, :in_range)
      is_warm = stretches.labels(pieces[i], stamp, :out_of_range)
      not (is_cold or is_warm)
        or (is_cold != is_warm and starts[i] <= time < starts[i] + bounds[i].length)
    }
  } by {
    stretches.are_in_order(pieces[i], pieces[i][0].from, pieces[i][0].from + bounds[i].length)
  }
}
