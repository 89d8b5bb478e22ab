// Divides a piece into stretches that were in range, out of range or unknown.
import ./pieces { Piece, Reading }
import ./stamps { Stamp }
import ./temperature { SafeRange, State }

// From `from` until just before `to`, by the logger's clock.
pub data Stretch { from: Stamp, to: Stamp, state: State }

// Whether the latest reading at `time` is in `state`, is less than `interval` old, and isn't the
// piece's last, after which the power may have failed at once. Nor may a line with no usable stamp
// follow it, since that may have been taken at any time.
pub spec fn vouches(
  readings: [Reading],
  interval: Int,
  range: SafeRange,
  time: Int,
  state: State,
) -> Bool {
  any i in 0..readings.size - 1 {
    readings[i].stamp <= time < readings[i + 1].stamp
      and time - readings[i].stamp < interval
      and readings[i + 1].lost_before == 0
      and range.state_of(readings[i].celsius) == state
  }
}

spec fn end_of(stretches: [Stretch]) -> Int { stretches.last()?.to else 0 }

// Whether the stretches run from `from` to `to`, with no gap and no overlap.
pub spec fn covers(stretches: [Stretch], from: Int, to: Int) -> Bool {
  stretches.size > 0
    and stretches[0].from == from
    and end_of(stretches) == to
    and (every stretch in stretches { stretch.from <= stretch.to })
    and every i in 1..stretches.size { stretches[i - 1].to == stretches[i].from }
}

// Whether the stretches run for `length` seconds, with no gap and no overlap.
pub spec fn lasts(stretches: [Stretch], length: Int) -> Bool {
  stretches.size > 0 and covers(stretches, stretches[0].from, stretches[0].from + length)
}

pub proof fn are_in_order(stretches: [Stretch], from: Int, to: Int) {
  require covers(stretches, from, to)
  claim every stretch in stretches { from <= stretch.from and stretch.to <= to }
  claim every j in 0..stretches.size {
    every i in 0..j { stretches[i].to <= stretches[j].from }
  }
}

pub spec fn labels(stretches: [Stretch], time: Int, state: State) -> Bool {
  any stretch in stretches { stretch.state == state and stretch.from <= time < stretch.to }
}

// If the last reading changes the state, it gets a stretch of no length, so that it's still seen.
pub fn of(piece: Piece, interval: Size, range: SafeRange) -> List<Stretch> {
  claim covers(result, piece.first().stamp, piece.last().stamp)
  claim every time: Int, state: State {
    state == :unknown
      or labels(result, time, state) == vouches(piece.readings, interval, range, time, state)
  }

  first = piece.first()
  var stretches: List<Stretch> = [
    Stretch { from: first.stamp, to: first.stamp, state: range.state_of(first.celsius) },
  ]
  for at in 1..piece.readings.size {
    invariant covers(stretches, first.stamp, piece.readings[at - 1].stamp)
    invariant every time: Int, state: State {
      state == :unknown
        or labels(stretches, time, state)
          == vouches(piece.readings[..at], interval, range, time, state)
    }

    reading = piece.readings[at - 1]
    next = piece.readings[at].stamp
    due = reading.stamp + if piece.readings[at].lost_before == 0 { interval } else { 0 }
    extend(edit stretches, min(due, next), range.state_of(reading.celsius))
    if due < next { extend(edit stretches, next, :unknown) }
  }

  extend(edit stretches, piece.last().stamp, range.state_of(piece.last().celsius))
  stretches
}

fn extend(edit stretches: List<Stretch>, to: Stamp, state: State) {
  proved require stretches.size > 0
  proved require covers(stretches, stretches[0].from, end_of(stretches)), end_of(stretches) <= to
  claim covers(stretches, (old stretches)[0].from, to)
  claim every time: Int, other: State {
    labels(stretches, time, other)
      == (labels(old stretches, time, other)
        or (other == state and end_of(old stretches) <= time < to))
  }

  last = stretches.size - 1
  if stretches[last].state == state {
    stretches[last].to = to
  } else {
    stretches.push(Stretch { from: stretches[last].to, to, state })
  }
}
