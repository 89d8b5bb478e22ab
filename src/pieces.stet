// Splits a log into pieces, each of which was stamped by a clock that ran without a break.
import ./stamps { Stamp }
import ./temperature { Celsius }

const day = 24 * 60 * 60

// A reading with no temperature still shows that the clock was running.
pub data Reading {
  line: Int,
  stamp: Stamp,
  celsius: Celsius?,
  lost_before: Size = 0,  // How many lines just before it gave no usable stamp.
}

// Whether the logger's clock shows the real time, or counts from its factory date.
pub type ClockState = set | reset

pub data Logger {
  factory: Stamp,     // The start of the day that a power cut sends the clock back to.
  started: Stamp,     // No reading was really taken before this,
  downloaded: Stamp,  // or after this.
  interval: Size,     // The seconds between readings.
}

// A reset clock mustn't be able to run so far that it passes for one that's set.
pub fn Logger.can_tell_resets(self) -> Bool {
  @started - @factory > 2 * (@downloaded - @started + day)
}

// Returns none for a stamp that the clock can't have shown in either state.
fn Logger.clock_state(self, stamp: Stamp) -> ClockState? {
  if @started <= stamp <= @downloaded { return :set }
  if 0 <= stamp - @factory < @started - stamp { :reset } else { none }
}

pub type Piece { pub readonly clock: ClockState, pub readonly readings: List<Reading> }
  claim @readings.size > 0
  claim every j in 0..@readings.size {
    every i in 0..j { @readings[i].stamp < @readings[j].stamp }
  }

pub fn Piece.first(self) -> Reading { @readings[0] }
pub fn Piece.last(self) -> Reading { @readings[@readings.size - 1] }

// The seconds from the piece's first reading until its clock showed `stamp`.
pub fn Piece.offset(self, stamp: Stamp) -> Int { stamp - @first().stamp }

pub fn Piece.length(self) -> Int {
  claim result >= 0

  @offset(@last().stamp)
}

// The readings whose offsets are from `first` to `last`.
pub fn Piece.readings_between(self, first: Int, last: Int) -> [Reading] {
  require first <= last

  from = @readings.partition_point(reading => @offset(reading.stamp) < first)
  to = @readings.partition_point(reading => @offset(reading.stamp) <= last)
  @readings[from..to]
}

pub table Refusal | message: Str {
  out_of_reach    | "the clock can't have shown this, given --factory, --started and --downloaded"
  repeated        | "the stamp repeats the one before"
  backward        | "the clock goes back, but not to its factory date (see --factory)"
}

// Whether a reading from a clock in this state begins a new piece after `current`.
fn begins_piece(current: Piece, reading: Reading, clock: ClockState, logger: Logger) -> Bool {
  if clock != current.clock { return true }

  (previous, stamp, lost) = (current.last().stamp, reading.stamp, reading.lost_before)

  // Whether this may be a new clock's first stamp. That allows an interval for the logger to start,
  // one for a missed reading, and one for each lost line.
  may_be_first = clock == :reset and (stamp - logger.factory).ceil_div(lost + 2) <= logger.interval
  if stamp > previous {
    if current.offset(stamp) > logger.downloaded - logger.started { fail Refusal.out_of_reach }

    // The stamps needn't go back at a reset. It may only have torn a line, or the logger may have
    // been slower to start than last time, which looks like a reading that came far too soon.
    may_be_torn = lost > 0 or current.last().celsius is none or reading.celsius is none
    return may_be_first and (may_be_torn or 2 * (stamp - previous) < logger.interval)
  }

  if may_be_first or clock == :reset and stamp < logger.factory + day { return true }
  fail if stamp == previous { Refusal.repeated } else { Refusal.backward }
}

// Adds the log's next reading to the last piece, or begins a piece with it.
pub fn add_reading(edit pieces: List<Piece>, reading: Reading, logger: Logger) {
  // The reading goes last, as it is, and no other is moved, changed or lost.
  claim if fails { pieces == old pieces } else { is_appended(old pieces, reading, pieces) }

  clock = logger.clock_state(reading.stamp) else fail Refusal.out_of_reach
  if pieces.is_empty() or begins_piece(pieces[pieces.size - 1], reading, clock, logger) {
    pieces.push(Piece { clock, readings: [reading] })
  } else {
    pieces[pieces.size - 1].readings.push(reading)
  }
}

spec fn is_appended(before: [Piece], reading: Reading, after: [Piece]) -> Bool {
  last = after.size - 1
  if last == before.size {
    return after[..last] == before and after[last].readings == [reading]
  }

  after.size == before.size
    and last >= 0
    and after[..last] == before[..last]
    and after[last].readings == before[last].readings + [reading]
}
