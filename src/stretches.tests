import ./sample_pieces

// Readings are due every 10 seconds.
fn divide(lines: [(Stamp, Str)]) -> List<(Stamp, Stamp, State)> {
  readings =
    lines.map(((stamp, cell)) => Reading { line: 0, stamp, celsius: temperature.parse(cell) })
  of(sample_pieces.first_piece(readings, 10), 10, SafeRange { low: 2, high: 8 })
    .map(stretch => (stretch.from, stretch.to, stretch.state))
}

test "a missing reading is unknown time, even between cold ones" {
  expect divide([(0, "5"), (10, "5"), (50, "5"), (60, "ERR"), (70, "5"), (80, "5")]) == [
    (0, 20, :in_range),
    (20, 50, :unknown),
    (50, 60, :in_range),
    (60, 70, :unknown),
    (70, 80, :in_range),
  ]
}

test "an early reading cuts short the one before, and the last is seen but has no time" {
  expect divide([(20, "9"), (24, "5"), (34, "1")])
    == [(20, 24, :out_of_range), (24, 34, :in_range), (34, 34, :out_of_range)]
}
