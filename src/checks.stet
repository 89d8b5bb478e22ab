// The staff's handwritten checks, and what they say about a piece.
import ./pieces { ClockState, Logger, Piece, Reading }
import ./rows { Row }
import ./stamps { Stamp }
import ./temperature { Celsius, Degrees }
import ./windows { Window, Windows }

// At the real `time`, the thermometer read `celsius`, and the logger's clock showed `clock`.
pub data Check { line: Int, time: Stamp, celsius: Celsius? = none, clock: Stamp? = none }

pub type Tolerance = Degrees where 0 <= it <= 500

// How far a check may be from the truth.
pub data Margins {
  slack: Size = 0,           // in seconds
  tolerance: Tolerance = 0,  // between the thermometer and the logger
}

pub fn parse(contents: [u8]) -> List<Check> {
  rows.read(contents, ["time", "temperature", "logger_clock"]).map(parse_check)
}

fn parse_check(row: Row) -> Check {
  cells = row.cells()
  celsius = temperature.parse(cells[1])
  if celsius is none and cells[1] != "" { fail row.remark("the temperature can't be read") }

  clock: Stamp? = if cells[2] == "" { none } else { row.stamp(2) }
  Check { line: row.line, time: row.stamp(0), celsius, clock }
}

pub fn Check.is_during_log(self, logger: Logger) -> Bool {
  logger.started <= @time <= logger.downloaded
}

// Whether the logger's clock showed the real time, as nearly as the check's own time is known.
pub fn Check.found_clock_right(self, slack: Int) -> Bool {
  @clock is some(shown) and (shown - @time).abs() <= slack
}

// The starts that this check rules out if it found the clock right. That clock had been set, so a
// piece with a reset clock came wholly before the check or wholly after it, to within the slack.
pub fn Check.right_clock_rules_out(self, clock: ClockState, length: Size, slack: Size) -> Windows {
  match clock {
    :set => Windows()
    :reset => {
      (latest_before, earliest_after) = (@time + slack - length, @time - slack)
      Windows.between(latest_before + 1, earliest_after - 1)
    }
  }
}

type Disagreement = warmer | colder

fn disagreement(reading: Reading, written: Celsius, tolerance: Tolerance) -> Disagreement? {
  logged = try reading.celsius
  if logged > written + tolerance { return :warmer }
  if logged < written - tolerance { :colder } else { none }
}

// Whether the logger's clock showed `stamp` between two readings in a row, with none lost, that are
// both too warm for the `written` temperature, or both too cold.
spec fn contradict(
  readings: [Reading],
  stamp: Int,
  written: Celsius,
  interval: Int,
  tolerance: Tolerance,
) -> Bool {
  any i in 1..readings.size {
    (before, after) = (readings[i - 1], readings[i])
    before.stamp <= stamp < after.stamp
      and after.stamp - before.stamp <= interval
      and after.lost_before == 0
      and before.celsius is some(a)
      and after.celsius is some(b)
      and (a > written + tolerance and b > written + tolerance
        or a < written - tolerance and b < written - tolerance)
  }
}

// Whether this check's temperature could be true at some moment within its slack, if the piece
// began at `start`.
pub spec fn Check.allows(self, piece: Piece, start: Int, interval: Int, margins: Margins) -> Bool {
  written = @celsius else return true
  any moment in @time - margins.slack..=@time + margins.slack {
    stamp = piece.readings[0].stamp + (moment - start)
    not contradict(piece.readings, stamp, written, interval, margins.tolerance)
  }
}

// The starts that would put this check, with all of its slack, inside an unbroken run of readings
// that are all too warm for it, or all too cold. Starts outside `among` may be left out.
pub fn Check.temperature_rules_out(
  self,
  piece: Piece,
  among: Window,
  interval: Int,
  margins: Margins,
) -> Windows {
  claim every start: Int {
    if result.holds(start) { not @allows(piece, start, interval, margins) }
  }

  written = @celsius else return Windows()
  reach = margins.slack + interval
  nearby = piece.readings_between(@time - among.last - reach, @time - among.first + reach)

  // The later a run is in its piece, the earlier the starts that it rules out.
  var ruled_out = Windows(), run_end = nearby.size - 1
  for at, reading in reverse nearby {
    invariant if at > 0 and disagreement(nearby[at - 1], written, margins.tolerance) is not none {
      every stamp in nearby[at - 1].stamp..nearby[run_end].stamp {
        contradict(piece.readings, stamp, written, interval, margins.tolerance)
      }
    }

    side = disagreement(reading, written, margins.tolerance)
    run_continues = nearby.get(at - 1) is some(previous)
      and reading.stamp - previous.stamp <= interval
      and reading.lost_before == 0
      and disagreement(previous, written, margins.tolerance) == side
    if run_continues { continue }

    first = @time + margins.slack - piece.offset(nearby[run_end].stamp) + 1
    last = @time - margins.slack - piece.offset(reading.stamp) - 1
    if side is not none { ruled_out.add(first, last) }
    run_end = at - 1
  }

  ruled_out
}
