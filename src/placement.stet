// Works out when each piece may have begun, from all the evidence.
import ./checks { Check, Margins }
import ./log_file { LogFile }
import ./order { Bound }
import ./outages { Outage }
import ./pieces { Logger, Piece }
import ./possible {
  avoid_outages, avoid_right_clocks, explain_clocks, is_possible, showed, some_piece_showed,
}
import ./stamps { Stamp }
import ./windows { Window, Windows }

pub data Evidence {
  outages: List<Outage> = [],
  checks: List<Check> = [],
  margins: Margins = Margins {},  // The slack applies to outages too.
}

// A line of evidence.
pub type Source = outage(line: Int) | check(line: Int)

pub data Note { source: Source, message: Text }

// No placement fits: by order alone, or once this line is added to the evidence before it.
pub type Contradiction = no_room | evidence(Source)

// `bounds` has one entry for each piece.
pub data Placement { bounds: List<Bound>, notes: List<Note> = [] }

// Whether there's a tight bound for each piece, with its length.
pub spec fn are_bounds_of(bounds: [Bound], pieces: [Piece]) -> Bool {
  order.is_tight(bounds) and bounds.size == pieces.size and every i in 0..bounds.size {
    bounds[i].length == pieces[i].last().stamp - pieces[i].first().stamp
  }
}

pub fn place(log: LogFile, logger: Logger, evidence: Evidence) -> Placement {
  claim if succeeds { are_bounds_of(result.bounds, log.pieces) }

  // What's possible is never refused, and never ruled out.
  claim every starts: [Int] {
    if is_possible(log, logger, evidence, starts) {
      succeeds and order.allows(result.bounds, starts)
    }
  }

  // No reset piece is left across a time when the power was off, or the clock was seen to be right.
  claim every starts: [Int] {
    if succeeds and order.allows(result.bounds, starts) {
      avoid_outages(log.pieces, evidence.outages, evidence.margins.slack, starts)
        and avoid_right_clocks(log.pieces, logger, evidence.checks, evidence.margins.slack, starts)
    }
  }

  var placement = Placement { bounds: log.pieces.map(piece => widest_bound(piece, logger)) }
  if not order.tighten(edit placement.bounds) { fail Contradiction.no_room }

  slack = evidence.margins.slack
  for at, outage in evidence.outages {
    invariant are_bounds_of(placement.bounds, log.pieces)
    invariant every starts: [Int] {
      if order.allows(placement.bounds, starts) {
        avoid_outages(log.pieces, evidence.outages[..at], slack, starts)
      }
    }

    invariant every starts: [Int] {
      if is_possible(log, logger, evidence, starts) { order.allows(placement.bounds, starts) }
    }

    placement.rule_out(log.pieces, :outage(outage.line), (_, bound) => {
      outage.rules_out(bound.length, slack)
    })
  }

  spec after_outages = placement.bounds
  for check in evidence.checks {
    invariant are_bounds_of(placement.bounds, log.pieces)
    invariant order.are_within(placement.bounds, after_outages)
    invariant every starts: [Int] {
      if is_possible(log, logger, evidence, starts) { order.allows(placement.bounds, starts) }
    }

    placement.rule_out(log.pieces, :check(check.line), (piece, bound) => {
      check.rules_out(piece, bound.starts.hull(), logger.interval, evidence.margins)
    })
  }

  // A clock that was right had been set, so each reset piece came before that check or after it.
  for at, check in evidence.checks {
    invariant are_bounds_of(placement.bounds, log.pieces)
    invariant order.are_within(placement.bounds, after_outages)
    invariant every starts: [Int] {
      if order.allows(placement.bounds, starts) {
        avoid_right_clocks(log.pieces, logger, evidence.checks[..at], slack, starts)
      }
    }

    invariant every starts: [Int] {
      if is_possible(log, logger, evidence, starts) { order.allows(placement.bounds, starts) }
    }

    if not (check.found_clock_right(slack) and is_during_log(check, logger)) { continue }

    placement.rule_out(log.pieces, :check(check.line), (piece, bound) => match piece.clock {
      :set => Windows()
      :reset => Windows.between(check.time + slack - bound.length + 1, check.time - slack - 1)
    })
  }

  placement.pin_all(log, logger, evidence)
  placement
}

fn is_during_log(check: Check, logger: Logger) -> Bool {
  logger.started <= check.time <= logger.downloaded
}

fn widest_bound(piece: Piece, logger: Logger) -> Bound {
  starts = match piece.clock {
    :set => Windows.between(piece.first().stamp, piece.first().stamp)
    :reset => Windows.between(logger.started, logger.downloaded - piece.length())
  }

  Bound { length: piece.length(), starts }
}

// Whether no piece with a reset clock has a start that `ruled_out` gives for it.
spec fn escape(
  pieces: [Piece],
  bounds: [Bound],
  starts: [Int],
  ruled_out: fn(Piece, Bound) -> Windows,
) -> Bool {
  every i in 0..min(pieces.size, min(bounds.size, starts.size)) {
    pieces[i].clock == :set
      or if ruled_out(pieces[i], bounds[i]) returns cuts { not cuts.holds(starts[i]) }
  }
}

// Applies one line of evidence to every piece. A piece whose clock was set stays where it is.
fn Placement.rule_out(
  edit self,
  pieces: [Piece],
  source: Source,
  ruled_out: fn(Piece, Bound) -> Windows,
) {
  proved require are_bounds_of(@bounds, pieces)
  claim if succeeds {
    are_bounds_of(@bounds, pieces) and order.are_within(@bounds, old @bounds)
  }

  claim every starts: [Int] {
    if order.allows(old @bounds, starts) and escape(pieces, old @bounds, starts, ruled_out) {
      succeeds and order.allows(@bounds, starts)
    }
  }

  claim every starts: [Int] {
    if succeeds and order.allows(@bounds, starts) { escape(pieces, old @bounds, starts, ruled_out) }
  }

  var has_changed = false
  for at, piece in pieces {
    invariant order.are_within(@bounds, old @bounds)
    invariant every starts: [Int] {
      if order.allows(@bounds, starts) { escape(pieces[..at], old @bounds, starts, ruled_out) }
    }

    invariant has_changed or @bounds == old @bounds
    invariant every starts: [Int] {
      if order.allows(old @bounds, starts) and escape(pieces, old @bounds, starts, ruled_out) {
        order.allows(@bounds, starts)
      }
    }

    cuts = ruled_out(piece, @bounds[at])
    if cuts.is_empty() { continue }

    left = @bounds[at].starts.without(cuts)
    if left == @bounds[at].starts { continue }

    match piece.clock {
      :set =>
        @notes.push(Note { source, message: "disagrees with piece {at + 1}, whose clock was set" })
      :reset => {
        @bounds[at].starts = left
        has_changed = true
      }
    }
  }

  if has_changed and not order.tighten(edit @bounds) { fail Contradiction.evidence(source) }
}

// A check of the logger's clock, which showed `shown` at the real `time`.
data Sighting { source: Source, time: Stamp, shown: Stamp }

// The starts at which this may have been a sighting of the clock of piece `at`. That clock may have
// run at any time between the pieces on either side, since a logger can miss readings.
fn Sighting.starts_for(self, pieces: [Piece], bounds: [Bound], at: Int, slack: Int) -> Window {
  var seen = Window { first: @time - slack, last: @time + slack }
  if bounds.get(at - 1) is some(previous) {
    seen.first = max(seen.first, previous.starts.earliest() + previous.length)
  }

  if bounds.get(at + 1) is some(next) { seen.last = min(seen.last, next.starts.latest()) }

  seen.plus(-pieces[at].offset(@shown))
}

// Why a check of the clock wasn't used.
table Doubt   | reason: Str {
  just_reset  | "the power may have failed again before any reading"
  before_log  | "it may have been reset or set before the log's first reading"
  several_fit | "it fits more than one piece"
  no_reading  | "the log has no reading near it"
}

fn Placement.leave_out(edit self, source: Source, doubt: Doubt) {
  @notes.push(Note { source, message: "clock not used: {doubt.reason}" })
}

spec fn explain_all(sightings: [Sighting], pieces: [Piece], starts: [Int], slack: Int) -> Bool {
  every sighting in sightings {
    some_piece_showed(pieces, starts, sighting.shown, sighting.time, slack)
  }
}

// How long the piece's clock is known to have run before its first reading.
fn clock_age(piece: Piece, logger: Logger) -> Int {
  if piece.clock == :reset { piece.first().stamp - logger.factory } else { 0 }
}

// Applies the checks that found the logger's clock wrong.
fn Placement.pin_all(edit self, log: LogFile, logger: Logger, evidence: Evidence) {
  proved require are_bounds_of(@bounds, log.pieces)
  claim if succeeds {
    are_bounds_of(@bounds, log.pieces) and order.are_within(@bounds, old @bounds)
  }

  claim every starts: [Int] {
    if order.allows(old @bounds, starts) and explain_clocks(log, logger, evidence, starts) {
      succeeds and order.allows(@bounds, starts)
    }
  }

  slack = evidence.margins.slack

  // How long a clock is taken to be able to run with no whole reading.
  reach = logger.interval * (1 + log.longest_loss)

  // A clock that's seen up to this time may have stopped before it gave the log a reading.
  var unlogged_until = logger.started + reach
  if log.pieces.first() is some(piece) {
    unlogged_until = min(unlogged_until, @bounds[0].starts.latest() - clock_age(piece, logger))
  }

  var sightings = List<Sighting>()
  for check in evidence.checks {
    shown = check.clock else continue
    if check.found_clock_right(slack) or not is_during_log(check, logger) { continue }

    source = Source.check(check.line)
    if shown < logger.factory { fail Contradiction.evidence(source) }

    past_download = max(check.time + slack - logger.downloaded, 0)
    if shown - logger.factory <= reach + past_download {
      @leave_out(source, :just_reset)
    } else if check.time - slack <= unlogged_until {
      @leave_out(source, :before_log)
    } else {
      sightings.push(Sighting { source, time: check.time, shown })
    }
  }

  // Pinning one piece narrows the others, which can change what any other check says. So they're
  // all tried until nothing changes, and their order makes no difference.
  loop {
    invariant every starts: [Int] {
      if order.allows(old @bounds, starts) and explain_clocks(log, logger, evidence, starts) {
        order.allows(@bounds, starts) and explain_all(sightings, log.pieces, starts, slack)
      }
    }

    bounds_before = copy @bounds
    var doubts = List<(Source, Doubt)>()
    for sighting in sightings {
      if @pin(log.pieces, sighting, reach, slack) is some(doubt) {
        doubts.push((sighting.source, doubt))
      }
    }

    if @bounds == bounds_before {
      for (source, doubt) in doubts { @leave_out(source, doubt) }
      return
    }
  }
}

// Returns why the sighting can't be used, if it can't. Every reset clock shows the same stamps, so
// several pieces may fit.
fn Placement.pin(edit self, pieces: [Piece], sighting: Sighting, reach: Int, slack: Int) -> Doubt? {
  proved require are_bounds_of(@bounds, pieces)
  claim if succeeds {
    are_bounds_of(@bounds, pieces) and order.are_within(@bounds, old @bounds)
  }

  claim every starts: [Int] {
    if order.allows(old @bounds, starts)
        and some_piece_showed(pieces, starts, sighting.shown, sighting.time, slack) {
      succeeds and order.allows(@bounds, starts)
    }
  }

  var found: Int? = none
  for at, bound in @bounds {
    invariant every starts: [Int] {
      if order.allows(@bounds, starts) {
        every i in 0..at {
          if showed(pieces, starts, i, sighting.shown, sighting.time, slack) { found == i }
        }
      }
    }

    if not bound.starts.overlaps(sighting.starts_for(pieces, @bounds, at, slack)) { continue }
    if found is not none { return :several_fit }
    found = at
  }

  only = found else fail Contradiction.evidence(sighting.source)

  // Far from the piece's readings, a slip of the pen is as likely as readings that were missed.
  if not (pieces[only].first().stamp - reach
      <= sighting.shown
      <= pieces[only].last().stamp + reach) {
    return :no_reading
  }

  window = sighting.starts_for(pieces, @bounds, only, slack)
  left = @bounds[only].starts.within(window.first, window.last)
  if left == @bounds[only].starts { return none }

  @bounds[only].starts = left
  if not order.tighten(edit @bounds) { panic("every start that was left belongs to a placement") }
  none
}
