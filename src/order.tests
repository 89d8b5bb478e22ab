import ./every_placement

type Time = Int where 0 <= it <= 14
type Length = Int where 0 <= it <= 5
data Sample { length: Length, ruled_out: (Time, Time) }

test "the starts that are left are exactly those of some placement" (drawn: List<Sample>) {
  samples = drawn.first_items(4)
  placements = every_placement.list(
    samples.map(sample => Int(sample.length)),
    14,
    (piece, start) => {
      not (samples[piece].ruled_out.0 <= start <= samples[piece].ruled_out.1)
    },
  )

  var bounds = samples.map(sample => Bound {
    length: sample.length,
    starts: Windows.between(0, 14 - sample.length)
      .without(Windows.between(sample.ruled_out.0, sample.ruled_out.1)),
  })

  expect tighten(edit bounds) == not placements.is_empty()
  if placements.is_empty() { return }

  for piece, bound in bounds {
    for start in 0..=14 {
      is_left = bound.starts.all.any(window => window.has(start))
      expect is_left == placements.any(starts => starts[piece] == start)
    }
  }
}
