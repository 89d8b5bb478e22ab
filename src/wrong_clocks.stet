// Uses the checks that found the logger's clock wrong. Each pins the piece whose clock it saw, so
// long as only one piece fits it.
part of placement

fn Placement.apply_wrong_clocks(edit self, log: LogFile, logger: Logger, evidence: Evidence) {
  proved require are_bounds_of(@bounds, log.pieces)
  claim if succeeds {
    are_bounds_of(@bounds, log.pieces) and order.are_within(@bounds, old @bounds)
  }

  claim every starts: [Int] {
    if order.allows(old @bounds, starts) and explain_clocks(log, logger, evidence, starts) {
      succeeds and order.allows(@bounds, starts)
    }
  }

  sightings = @sift(log, logger, evidence)
  @settle(log.pieces, sightings, longest_silence(log, logger), evidence.margins.slack)
}

// How long a clock is taken to be able to run without giving the log a usable stamp.
fn longest_silence(log: LogFile, logger: Logger) -> Int { logger.interval * (1 + log.longest_loss) }

// A check of the logger's clock, which showed `shown` at the real `time`.
data Sighting { source: Source, time: Stamp, shown: Stamp }

// The starts at which this may have been a sighting of the clock of piece `at`. That clock may have
// run at any time between the pieces on either side, since a logger can miss readings.
fn Sighting.starts_for(self, pieces: [Piece], bounds: [Bound], at: Int, slack: Int) -> Window {
  var seen = Window { first: @time - slack, last: @time + slack }
  if bounds.get(at - 1) is some(previous) {
    seen.first = max(seen.first, previous.starts.earliest() + previous.length)
  }

  if bounds.get(at + 1) is some(next) { seen.last = min(seen.last, next.starts.latest()) }

  seen.plus(-pieces[at].offset(@shown))
}

// Why a check of the clock wasn't used.
table Doubt   | reason: Str {
  just_reset  | "the power may have failed again before any reading"
  before_log  | "it may have been reset or set before the log's first reading"
  several_fit | "it fits more than one piece"
  no_reading  | "the log has no reading near it"
}

fn Placement.leave_out(edit self, source: Source, doubt: Doubt) {
  @notes.push(Note { source, message: "clock not used: {doubt.reason}" })
}

spec fn explain_all(sightings: [Sighting], pieces: [Piece], starts: [Int], slack: Int) -> Bool {
  every sighting in sightings {
    some_piece_showed(pieces, starts, sighting.shown, sighting.time, slack)
  }
}

// How long the piece's clock is known to have run before its first reading.
fn clock_age(piece: Piece, logger: Logger) -> Int {
  if piece.clock == :reset { piece.first().stamp - logger.factory } else { 0 }
}

// Returns the checks of a wrong clock that must have seen some piece's. One that may have seen a
// clock that left no reading gets a note.
fn Placement.sift(edit self, log: LogFile, logger: Logger, evidence: Evidence) -> List<Sighting> {
  proved require are_bounds_of(@bounds, log.pieces)
  claim every starts: [Int] {
    if order.allows(old @bounds, starts) and explain_clocks(log, logger, evidence, starts) {
      succeeds and explain_all(result, log.pieces, starts, evidence.margins.slack)
    }
  }

  slack = evidence.margins.slack
  silence = longest_silence(log, logger)

  // A clock that's seen up to this time may have stopped before it gave the log a reading.
  var unlogged_until = logger.started + silence
  if log.pieces.first() is some(piece) {
    unlogged_until = min(unlogged_until, @bounds[0].starts.latest() - clock_age(piece, logger))
  }

  var sightings = List<Sighting>()
  for check in evidence.checks {
    shown = check.clock else continue
    if check.found_clock_right(slack) or not check.is_during_log(logger) { continue }

    source = Source.check(check.line)
    if shown < logger.factory { fail Contradiction.evidence(source) }

    past_download = max(check.time + slack - logger.downloaded, 0)
    if shown - logger.factory <= silence + past_download {
      @leave_out(source, :just_reset)
    } else if check.time - slack <= unlogged_until {
      @leave_out(source, :before_log)
    } else {
      sightings.push(Sighting { source, time: check.time, shown })
    }
  }

  sightings
}

// Pinning one piece narrows the others, which can change what any other sighting says. So they're
// all tried until nothing changes, and their order makes no difference.
fn Placement.settle(edit self, pieces: [Piece], sightings: [Sighting], silence: Int, slack: Int) {
  proved require are_bounds_of(@bounds, pieces)
  claim if succeeds {
    are_bounds_of(@bounds, pieces) and order.are_within(@bounds, old @bounds)
  }

  claim every starts: [Int] {
    if order.allows(old @bounds, starts) and explain_all(sightings, pieces, starts, slack) {
      succeeds and order.allows(@bounds, starts)
    }
  }

  loop {
    invariant every starts: [Int] {
      if order.allows(old @bounds, starts) and explain_all(sightings, pieces, starts, slack) {
        order.allows(@bounds, starts)
      }
    }

    bounds_before = copy @bounds
    var doubts = List<(Source, Doubt)>()
    for sighting in sightings {
      if @pin(pieces, sighting, silence, slack) is some(doubt) {
        doubts.push((sighting.source, doubt))
      }
    }

    if @bounds == bounds_before {
      for (source, doubt) in doubts { @leave_out(source, doubt) }
      return
    }
  }
}

// Returns why the sighting can't be used, if it can't. Every reset clock shows the same stamps, so
// several pieces may fit.
fn Placement.pin(
  edit self,
  pieces: [Piece],
  sighting: Sighting,
  silence: Int,
  slack: Int,
) -> Doubt? {
  proved require are_bounds_of(@bounds, pieces)
  claim if succeeds {
    are_bounds_of(@bounds, pieces) and order.are_within(@bounds, old @bounds)
  }

  claim every starts: [Int] {
    if order.allows(old @bounds, starts)
        and some_piece_showed(pieces, starts, sighting.shown, sighting.time, slack) {
      succeeds and order.allows(@bounds, starts)
    }
  }

  var found: Int? = none
  for at, bound in @bounds {
    invariant every starts: [Int] {
      if order.allows(@bounds, starts) {
        every i in 0..at {
          if showed(pieces, starts, i, sighting.shown, sighting.time, slack) { found == i }
        }
      }
    }

    if not bound.starts.overlaps(sighting.starts_for(pieces, @bounds, at, slack)) { continue }
    if found is not none { return :several_fit }
    found = at
  }

  only = found else fail Contradiction.evidence(sighting.source)

  // Far from the piece's readings, a slip of the pen is as likely as readings that were missed.
  if not (pieces[only].first().stamp - silence
      <= sighting.shown
      <= pieces[only].last().stamp + silence) {
    return :no_reading
  }

  window = sighting.starts_for(pieces, @bounds, only, slack)
  left = @bounds[only].starts.within(window.first, window.last)
  if left == @bounds[only].starts { return none }

  @bounds[only].starts = left
  if not order.tighten(edit @bounds) { panic("every start that was left belongs to a placement") }
  none
}
