// Builds pieces for tests, with no file to read. A reading that's turned away fails the call.
import ./pieces { Logger, Piece, Reading }
import ./stamps { Stamp }

pub fn from_readings(readings: [Reading], logger: Logger) -> List<Piece> {
  var all = List<Piece>()
  for reading in readings { pieces.add_reading(edit all, reading, logger) }

  all
}

// Each reading is of 5 C.
pub fn from_stamps(stamps: [Stamp], logger: Logger) -> List<Piece> {
  readings = List.filled_by(stamps.size, line => Reading { line, stamp: stamps[line], celsius: 5 })
  from_readings(readings, logger)
}

// The first piece of a short log, whose clock was reset to 0.
pub fn first_piece(readings: [Reading], interval: Size) -> Piece {
  logger = Logger { factory: 0, started: 1_000_000, downloaded: 1_001_000, interval }
  from_readings(readings, logger)[0]
}
