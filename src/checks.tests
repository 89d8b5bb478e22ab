import ./sample_pieces

test "checks are read, and a mistake in one refuses the file" {
  header = "time,temperature,logger_clock\n"
  expect parse("{header}1970-01-01 00:01,4.5,\n") == [Check { line: 2, time: 60, celsius: 4.5 }]
  expect parse("{header}1970-01-01 00:01,-127,\n") == [Check { line: 2, time: 60, celsius: -127 }]
  expect parse("{header}1970-01-01 00:01,,1970-01-01 00:00")
    == [Check { line: 2, time: 60, clock: 0 }]
  expect parse(
    header + each(
      "2026-02-30 08:00,5,",
      "2026-03-02 08:00,cold,",
      "2026-03-02 08:00,5,03:15",
      "2026-03-02 08:00,5,2000-01-01 03:1",
    )
  ) fails rows.Remark { line: 2, .. }
}

type Small = Int where 0 <= it <= 3
data Step { is_late: Bool, follows_loss: Bool, celsius: Small? }

const degrees: [Celsius; 4] = [0, 1, 2, 3]

// Readings come every 2 seconds, or 4 if they're late.
fn piece_of(steps: [Step]) -> Piece {
  var readings: List<Reading> = [Reading { line: 0, stamp: 0, celsius: 3 }], stamp = 0
  for line, step in steps {
    stamp += if step.is_late { 4 } else { 2 }
    lost_before = if step.follows_loss { 1 } else { 0 }
    readings.push(Reading { line, stamp, celsius: step.celsius.map(n => degrees[n]), lost_before })
  }

  sample_pieces.first_piece(readings, 2)
}

// Whether readings on both sides of the second after `offset` say that it wasn't 1 to 2 degrees.
fn is_contradicted(piece: Piece, offset: Int) -> Bool {
  before = piece.readings.last_where(reading => reading.stamp <= offset) else return false
  after = piece.readings.first_where(reading => reading.stamp > offset) else return false
  (some(a), some(b)) = (before.celsius, after.celsius) else return false
  after.stamp - before.stamp == 2 and after.lost_before == 0 and (min(a, b) > 2 or max(a, b) < 1)
}

test "a start is ruled out just when every moment of the check is contradicted" (
  steps: List<Step>,
  slack: Small,
) {
  piece = piece_of(steps.first_items(8))
  check = Check { line: 2, time: 20, celsius: 1.5 }
  for start in 0..=24 {
    // These are the seconds that touch the check's slack.
    seconds = List.filled_by(2 * slack + 2, n => 20 - slack - 1 + n)
    expected = seconds.all(second => is_contradicted(piece, second - start))
    for among in [Window { first: 0, last: 24 }, Window { first: start, last: start }] {
      ruled_out = check.temperature_rules_out(piece, among, 2, Margins { slack, tolerance: 0.5 })
      expect ruled_out.all.any(window => window.has(start)) == expected
    }
  }
}
