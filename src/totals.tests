import ./every_placement
import ./windows { Windows }

const end = 16

type Time = Int where 0 <= it <= end

// A piece, as its state in each second.
data Sample { seconds: List<State>, ruled_out: (Time, Time) = (1, 0) }

fn stretches_of(sample: Sample) -> List<Stretch> {
  var all: List<Stretch> = [Stretch { from: 100, to: 100, state: :in_range }]
  for at, state in sample.seconds {
    if all[all.size - 1].state != state {
      all.push(Stretch { from: 100 + at, to: 100 + at, state })
    }

    all[all.size - 1].to += 1
  }

  all
}

fn count_seconds(samples: [Sample], starts: [Int], period: Period, state: State) -> Int {
  var count = 0
  for piece, sample in samples {
    for at, second in sample.seconds {
      if second == state and period.from <= starts[piece] + at < period.to { count += 1 }
    }
  }

  count
}

fn compare_with_every_placement(samples: [Sample], period: Period) {
  var bounds = samples.map(sample => Bound {
    length: sample.seconds.size,
    starts: Windows.between(0, end - sample.seconds.size)
      .without(Windows.between(sample.ruled_out.0, sample.ruled_out.1)),
  })

  if not order.tighten(edit bounds) { return }

  placements = every_placement.list(
    samples.map(sample => Int(sample.seconds.size)),
    end,
    (piece, start) => {
      not (samples[piece].ruled_out.0 <= start <= samples[piece].ruled_out.1)
    },
  )
  best_cases = placements.map(starts => count_seconds(samples, starts, period, :out_of_range))
  worst_cases = placements.map(
    starts => period.to - period.from - count_seconds(samples, starts, period, :in_range)
  )

  found = of(samples.map(stretches_of), bounds, period)
  expect found.least_outside() == best_cases.min()
  expect found.greatest_outside() == worst_cases.max()
}

test "the least and the greatest are those of the best and the worst placement" (
  drawn: List<Sample>,
  a: Time,
  b: Time,
) {
  samples =
    drawn.first_items(3).map(sample => Sample { ..sample, seconds: sample.seconds.first_items(6) })
  compare_with_every_placement(samples, Period { from: min(a, b), to: max(a, b) })
}

test "a piece that always covers the whole period may be at its worst partway" {
  for pattern in 0..1 << 12 {
    seconds = List.filled_by(12, at => if ((pattern >> at) & 1) == 1 {
      State.in_range
    } else {
      State.out_of_range
    })

    compare_with_every_placement([Sample { seconds }], Period { from: 6, to: 9 })
  }
}

expect of([], [], Period { from: 5, to: 65 })
  == Totals { in_range: 0, out_of_range: 0, unknown: 60 }
