import ./sample_pieces

const real = 1000 * day
const logger = Logger { factory: 0, started: real, downloaded: real + 10 * day, interval: 600 }

fn split(stamps: [Stamp]) -> List<List<Stamp>> {
  sample_pieces.from_stamps(stamps, logger)
    .map(piece => piece.readings.map(reading => reading.stamp))
}

test "each return to the factory date begins a piece" {
  expect split([real, real + 600, 0, 600, 2 * day, 600, 1200])
    == [[real, real + 600], [0, 600, 2 * day], [600, 1200]]
}

test "cuts in quick succession leave pieces with the same stamp" {
  expect split([0, 0, 0, 600]) == [[0], [0], [0, 600]]
}

test "a log may begin long after a reset, and setting the clock begins a piece" {
  expect split([90 * day, 91 * day, real + 2 * day]) == [[90 * day, 91 * day], [real + 2 * day]]
}

test "a stamp that no reset explains is rejected, or refuses the log" {
  expect split([each(-1, 500 * day, real - 1, real + 10 * day + 1)]) fails :out_of_reach
  expect split([0, 10 * day + 1]) fails :out_of_reach
  expect split([real, real]) fails :repeated
  expect split([day, day]) fails :repeated
  expect split([real + 600, real]) fails StepBack {}
  expect split([2 * day, day]) fails StepBack {}
}

type Interval = Int where 1 <= it <= day
type Count = Int where 0 <= it <= 200

// Each run's first reading is due somewhere in its first interval, or at its very end.
test "a reset that loses lines and misses at most one reading begins a piece" (
  interval: Interval,
  previous: u32,
  phase: u32,
  lost: Count,
  has_missed: Bool,
) {
  long_log = Logger { ..logger, downloaded: real + 400 * day, interval }
  stamp = Int(phase) % (interval + 1) + interval * (1 + lost + if has_missed { 1 } else { 0 })

  before = Reading { line: 1, stamp: Int(previous) % (400 * day), celsius: 5 }
  after = Reading { line: 2, stamp, celsius: 5, lost_before: 1 + lost }
  expect sample_pieces.from_readings([before, after], long_log).size == 2
}

test "a clock that runs on is one piece, even if its readings come a little early or late" {
  (first, jitter) = (each(0, 3, 599, 600), each(-5, 0, 5))
  expect split([first, first + 600 + jitter, first + 1200]).size == 1
}

expect logger.can_tell_resets()
expect not Logger { ..logger, factory: real - 22 * day }.can_tell_resets()
