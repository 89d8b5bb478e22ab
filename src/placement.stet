// Works out when each piece may have begun, from all the evidence.
part wrong_clocks

import ./checks { Margins }
import ./evidence { Constraint, Evidence, Source }
import ./log_file { LogFile }
import ./order { Bound }
import ./pieces { Logger, Piece }
import ./possible {
  avoid_outages, avoid_right_clocks, explain_clocks, is_possible, showed, some_piece_showed,
}
import ./stamps { Stamp }
import ./windows { Window, Windows }

pub data Note { source: Source, message: Text }

// No placement fits: by order alone, or once this line is added to the evidence before it.
pub type Contradiction = no_room | evidence(Source)

// `bounds` has one entry for each piece.
pub data Placement { bounds: List<Bound>, notes: List<Note> = [] }

// Whether there's a tight bound for each piece, with its length.
pub spec fn are_bounds_of(bounds: [Bound], pieces: [Piece]) -> Bool {
  order.is_tight(bounds) and bounds.size == pieces.size and every i in 0..bounds.size {
    bounds[i].length == pieces[i].last().stamp - pieces[i].first().stamp
  }
}

pub fn place(log: LogFile, logger: Logger, evidence: Evidence) -> Placement {
  claim if succeeds { are_bounds_of(result.bounds, log.pieces) }

  // What's possible is never refused, and never ruled out.
  claim every starts: [Int] {
    if is_possible(log, logger, evidence, starts) {
      succeeds and order.allows(result.bounds, starts)
    }
  }

  // No reset piece is left across a time when the power was off, or the clock was seen to be right.
  claim every starts: [Int] {
    if succeeds and order.allows(result.bounds, starts) {
      avoid_outages(log.pieces, evidence.outages, evidence.margins.slack, starts)
        and avoid_right_clocks(log.pieces, logger, evidence.checks, evidence.margins.slack, starts)
    }
  }

  var placement = Placement { bounds: log.pieces.map(piece => widest_bound(piece, logger)) }
  if not order.tighten(edit placement.bounds) { fail Contradiction.no_room }

  constraints = evidence.constraints(logger)
  for at, constraint in constraints {
    invariant are_bounds_of(placement.bounds, log.pieces)
    invariant every starts: [Int] {
      if order.allows(placement.bounds, starts) {
        every done in constraints[..at] {
          avoid(done, log.pieces, logger, evidence.margins.slack, starts)
        }
      }
    }

    invariant every starts: [Int] {
      if is_possible(log, logger, evidence, starts) { order.allows(placement.bounds, starts) }
    }

    placement.apply(constraint, log.pieces, logger.interval, evidence.margins)
  }

  placement.apply_wrong_clocks(log, logger, evidence)
  placement
}

// Whether the reset pieces keep to one side of this constraint, if it's one that they can't span.
spec fn avoid(
  constraint: Constraint,
  pieces: [Piece],
  logger: Logger,
  slack: Int,
  starts: [Int],
) -> Bool {
  match constraint {
    :outage(outage) => avoid_outages(pieces, [outage], slack, starts)
    :temperature(_) => true
    :right_clock(check) => avoid_right_clocks(pieces, logger, [check], slack, starts)
  }
}

fn widest_bound(piece: Piece, logger: Logger) -> Bound {
  starts = match piece.clock {
    :set => Windows.between(piece.first().stamp, piece.first().stamp)
    :reset => Windows.between(logger.started, logger.downloaded - piece.length())
  }

  Bound { length: piece.length(), starts }
}

// The match is outside the loop over the pieces, since it would make that loop slower.
fn Placement.apply(
  edit self,
  constraint: Constraint,
  pieces: [Piece],
  interval: Int,
  margins: Margins,
) {
  proved require are_bounds_of(@bounds, pieces)

  match constraint {
    :outage(outage) => @rule_out(pieces, :outage(outage.line), (_, bound) => {
      outage.rules_out(bound.length, margins.slack)
    })
    :temperature(check) => @rule_out(pieces, :check(check.line), (piece, bound) => {
      check.temperature_rules_out(piece, bound.starts.hull(), interval, margins)
    })
    :right_clock(check) => @rule_out(pieces, :check(check.line), (piece, bound) => {
      check.right_clock_rules_out(piece.clock, bound.length, margins.slack)
    })
  }
}

// Whether no piece with a reset clock has a start that `ruled_out` gives for it.
spec fn escape(
  pieces: [Piece],
  bounds: [Bound],
  starts: [Int],
  ruled_out: fn(Piece, Bound) -> Windows,
) -> Bool {
  every i in 0..min(pieces.size, min(bounds.size, starts.size)) {
    pieces[i].clock == :set
      or if ruled_out(pieces[i], bounds[i]) returns cuts { not cuts.holds(starts[i]) }
  }
}

// Applies one line of evidence to every piece. A piece whose clock was set stays where it is.
fn Placement.rule_out(
  edit self,
  pieces: [Piece],
  source: Source,
  ruled_out: fn(Piece, Bound) -> Windows,
) {
  proved require are_bounds_of(@bounds, pieces)
  claim if succeeds {
    are_bounds_of(@bounds, pieces) and order.are_within(@bounds, old @bounds)
  }

  claim every starts: [Int] {
    if order.allows(old @bounds, starts) and escape(pieces, old @bounds, starts, ruled_out) {
      succeeds and order.allows(@bounds, starts)
    }
  }

  claim every starts: [Int] {
    if succeeds and order.allows(@bounds, starts) { escape(pieces, old @bounds, starts, ruled_out) }
  }

  var has_changed = false
  for at, piece in pieces {
    invariant order.are_within(@bounds, old @bounds)
    invariant every starts: [Int] {
      if order.allows(@bounds, starts) { escape(pieces[..at], old @bounds, starts, ruled_out) }
    }

    invariant has_changed or @bounds == old @bounds
    invariant every starts: [Int] {
      if order.allows(old @bounds, starts) and escape(pieces, old @bounds, starts, ruled_out) {
        order.allows(@bounds, starts)
      }
    }

    cuts = ruled_out(piece, @bounds[at])
    if cuts.is_empty() { continue }

    left = @bounds[at].starts.without(cuts)
    if left == @bounds[at].starts { continue }

    match piece.clock {
      :set =>
        @notes.push(Note { source, message: "disagrees with piece {at + 1}, whose clock was set" })
      :reset => {
        @bounds[at].starts = left
        has_changed = true
      }
    }
  }

  if has_changed and not order.tighten(edit @bounds) { fail Contradiction.evidence(source) }
}
