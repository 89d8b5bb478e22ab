// The staff's handwritten checks, and what they say about a piece.
import ./pieces { Piece, Reading }
import ./rows { Row }
import ./stamps { Stamp }
import ./temperature { Celsius }
import ./windows { Window, Windows }

// At the real `time`, the thermometer read `celsius`, and the logger's clock showed `clock`.
pub data Check { line: Int, time: Stamp, celsius: Celsius? = none, clock: Stamp? = none }

// How far a check may be from the truth.
pub data Margins {
  slack: Size = 0,         // in seconds
  tolerance: Celsius = 0,  // between the thermometer and the logger
}

pub fn parse(contents: [u8]) -> List<Check> {
  rows.read(contents, ["time", "temperature", "logger_clock"]).map(parse_check)
}

fn parse_check(row: Row) -> Check {
  cells = row.cells()
  celsius = temperature.parse(cells[1])
  if celsius is none and cells[1] != "" { fail row.remark("the temperature can't be read") }

  clock: Stamp? = if cells[2] == "" { none } else { row.stamp(cells[2]) }
  Check { line: row.line, time: row.stamp(cells[0]), celsius, clock }
}

type Disagreement = warmer | colder

fn disagreement(reading: Reading, written: Celsius, tolerance: Celsius) -> Disagreement? {
  logged = try reading.celsius
  if logged > written + tolerance { return :warmer }
  if logged < written - tolerance { :colder } else { none }
}

// The starts that would put this check, with all of its slack, inside an unbroken run of readings
// that are all too warm for it, or all too cold. Starts outside `among` may be left out.
pub fn Check.rules_out(
  self,
  piece: Piece,
  among: Window,
  interval: Int,
  margins: Margins,
) -> Windows {
  written = @celsius else return Windows()
  reach = margins.slack + interval
  nearby = piece.readings_between(@time - among.last - reach, @time - among.first + reach)

  // The later a run is in its piece, the earlier the starts that it rules out.
  var ruled_out = Windows(), run_end = nearby.size - 1
  for at, reading in reverse nearby {
    side = disagreement(reading, written, margins.tolerance)
    run_continues = nearby.get(at - 1) is some(previous)
      and reading.stamp - previous.stamp <= interval
      and reading.lost_before == 0
      and disagreement(previous, written, margins.tolerance) == side
    if run_continues { continue }

    first = @time + margins.slack - piece.offset(nearby[run_end].stamp) + 1
    last = @time - margins.slack - piece.offset(reading.stamp) - 1
    if side is not none { ruled_out.add(first, last) }
    run_end = at - 1
  }

  ruled_out
}
