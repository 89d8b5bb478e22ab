const real = 1000 * day
const logger = Logger { factory: 0, started: real, downloaded: real + 10 * day, interval: 600 }

fn split(stamps: [Stamp]) -> List<List<Stamp>> {
  var pieces = List<Piece>()
  for line, stamp in stamps {
    add_reading(edit pieces, Reading { line, stamp, celsius: 5 }, logger)
  }

  pieces.map(piece => piece.readings.map(reading => reading.stamp))
}

test "each return to the factory date begins a piece" {
  expect split([real, real + 600, 0, 600, 2 * day, 600, 1200])
    == [[real, real + 600], [0, 600, 2 * day], [600, 1200]]
}

test "cuts in quick succession leave pieces with the same stamp" {
  expect split([0, 0, 0, 600]) == [[0], [0], [0, 600]]
}

test "a log may begin long after a reset, and setting the clock begins a piece" {
  expect split([90 * day, 91 * day, real + 2 * day]) == [[90 * day, 91 * day], [real + 2 * day]]
}

test "a stamp that no reset explains is refused" {
  expect split([each(-1, 500 * day, real - 1, real + 10 * day + 1)]) fails :out_of_reach
  expect split([0, 10 * day + 1]) fails :out_of_reach
  expect split([real, real]) fails :repeated
  expect split([day, day]) fails :repeated
  expect split([real + 600, real]) fails :backward
  expect split([2 * day, day]) fails :backward
}

expect logger.can_tell_resets()
expect not Logger { ..logger, factory: real - 22 * day }.can_tell_resets()
