// Splits a log into pieces, each of which was stamped by a clock that ran without a break.
import ./stamps { Stamp }
import ./temperature { Celsius }

const day = 24 * 60 * 60

// A reading with no temperature still shows that the clock was running.
pub data Reading {
  line: Int,
  stamp: Stamp,
  celsius: Celsius?,
  lost_before: Size = 0,  // How many lines just before it were lost: they gave no usable stamp.
}

// Whether the logger's clock shows the real time, or counts from its factory date.
pub type ClockState = set | reset

pub data Logger {
  factory: Stamp,     // The start of the day that a power cut sends the clock back to.
  started: Stamp,     // No reading was really taken before this,
  downloaded: Stamp,  // or after this.
  interval: Size,     // The seconds between readings.
}

// A reset clock mustn't be able to run so far that it passes for one that's set.
pub fn Logger.can_tell_resets(self) -> Bool {
  @started - @factory > 2 * (@downloaded - @started + day)
}

// Returns none for a stamp that the clock can't have shown in either state.
fn Logger.clock_state(self, stamp: Stamp) -> ClockState? {
  if @started <= stamp <= @downloaded { return :set }
  if 0 <= stamp - @factory < @started - stamp { :reset } else { none }
}

pub type Piece { pub readonly clock: ClockState, pub readonly readings: List<Reading> }
  claim @readings.size > 0
  claim every j in 0..@readings.size {
    every i in 0..j { @readings[i].stamp < @readings[j].stamp }
  }

pub fn Piece.first(self) -> Reading { @readings[0] }
pub fn Piece.last(self) -> Reading { @readings[@readings.size - 1] }

// The seconds from the piece's first reading until its clock showed `stamp`.
pub fn Piece.offset(self, stamp: Stamp) -> Int { stamp - @first().stamp }

pub fn Piece.length(self) -> Int {
  claim result >= 0

  @offset(@last().stamp)
}

// The readings whose offsets are from `first` to `last`.
pub fn Piece.readings_between(self, first: Int, last: Int) -> [Reading] {
  require first <= last

  from = @readings.partition_point(reading => @offset(reading.stamp) < first)
  to = @readings.partition_point(reading => @offset(reading.stamp) <= last)
  @readings[from..to]
}

// Why one line's stamp is rejected. The rest of the log is still used.
pub table Rejection | message: Str {
  out_of_reach      | "the clock can't have shown this, given --factory, --started and --downloaded"
  repeated          | "the stamp repeats the one before"
}

// A step back that no reset explains. It refuses the whole log, since nothing says whether this
// line is wrong or those before it.
pub data StepBack {}

// What a reading means for the piece before it.
type Outcome = same_piece | new_piece | rejected(Rejection) | step_back

// Decides what becomes of a reading that follows `current`, from a clock in this state.
fn outcome_of(current: Piece, reading: Reading, clock: ClockState, logger: Logger) -> Outcome {
  if clock != current.clock { return :new_piece }

  (previous, stamp) = (current.last(), reading.stamp)
  if stamp > previous.stamp and current.offset(stamp) > logger.downloaded - logger.started {
    return :rejected(:out_of_reach)
  }

  if clock == :reset and logger.may_have_reset(previous, reading) { return :new_piece }
  if stamp > previous.stamp { return :same_piece }
  if stamp == previous.stamp { :rejected(:repeated) } else { :step_back }
}

// Whether there's a sign that a reset clock was reset again between these two readings.
fn Logger.may_have_reset(self, previous: Reading, reading: Reading) -> Bool {
  step = reading.stamp - previous.stamp
  if step <= 0 {
    return @may_be_first(reading) or reading.stamp < @factory + day
  }

  // The stamps needn't go back at a reset. It may only have torn a line, or the logger may have
  // been slower to start than last time, which looks like a reading that came far too soon.
  may_be_torn = reading.lost_before > 0 or previous.celsius is none or reading.celsius is none
  (may_be_torn or 2 * step < @interval) and @may_be_first(reading)
}

// Whether this may be a reset clock's first stamp. That allows an interval for the logger to start,
// one for a missed reading, and one for each lost line.
fn Logger.may_be_first(self, reading: Reading) -> Bool {
  (age, intervals) = (reading.stamp - @factory, 2 + reading.lost_before)

  // This is exactly `age <= intervals * @interval`, but it can't overflow if --every is huge.
  age.ceil_div(intervals) <= @interval
}

// Adds the log's next reading to the last piece, or begins a piece with it. Otherwise it fails with
// a Rejection or a StepBack.
pub fn add_reading(edit pieces: List<Piece>, reading: Reading, logger: Logger) {
  // The reading goes last, as it is, and no other is moved, changed or lost.
  claim if fails { pieces == old pieces } else { is_appended(old pieces, reading, pieces) }

  clock = logger.clock_state(reading.stamp) else fail Rejection.out_of_reach
  outcome = if pieces.is_empty() {
    Outcome.new_piece
  } else {
    outcome_of(pieces[pieces.size - 1], reading, clock, logger)
  }

  match outcome {
    :same_piece => pieces[pieces.size - 1].readings.push(reading)
    :new_piece => pieces.push(Piece { clock, readings: [reading] })
    :rejected(rejection) => fail rejection
    :step_back => fail StepBack {}
  }
}

spec fn is_appended(before: [Piece], reading: Reading, after: [Piece]) -> Bool {
  last = after.size - 1
  if last == before.size {
    return after[..last] == before and after[last].readings == [reading]
  }

  after.size == before.size
    and last >= 0
    and after[..last] == before[..last]
    and after[last].readings == before[last].readings + [reading]
}
