// Works out when each piece may have begun, from all the evidence.
import ./checks { Check, Margins }
import ./log_file { LogFile }
import ./order { Bound }
import ./outages { Outage }
import ./pieces { Logger, Piece }
import ./windows { Window, Windows }

pub data Evidence {
  outages: List<Outage> = [],
  checks: List<Check> = [],
  margins: Margins = Margins {},  // The slack applies to outages too.
}

// A line of evidence.
pub type Source = outage(line: Int) | check(line: Int)

pub data Note { source: Source, message: Text }

// No placement fits: by order alone, or once this line is added to the evidence before it.
pub type Contradiction = no_room | evidence(Source)

// `bounds` has one entry for each piece.
pub data Placement { bounds: List<Bound>, notes: List<Note> = [] }

pub fn place(log: LogFile, logger: Logger, evidence: Evidence) -> Placement {
  var placement = Placement { bounds: log.pieces.map(piece => widest_bound(piece, logger)) }
  if not order.tighten(edit placement.bounds) { fail Contradiction.no_room }

  for outage in evidence.outages {
    placement.rule_out(log.pieces, :outage(outage.line), (_, bound) => {
      [outage.rules_out(bound.length, evidence.margins.slack)]
    })
  }

  for check in evidence.checks {
    placement.rule_out(log.pieces, :check(check.line), (piece, bound) => {
      check.rules_out(piece, bound.starts.hull(), logger.interval, evidence.margins)
    })
  }

  placement
}

fn widest_bound(piece: Piece, logger: Logger) -> Bound {
  starts = match piece.clock {
    :set => Windows.between(piece.first().stamp, piece.first().stamp)
    :reset => Windows.between(logger.started, logger.downloaded - piece.length())
  }

  Bound { length: piece.length(), starts }
}

// Applies one line of evidence to every piece. A piece whose clock was set stays where it is.
fn Placement.rule_out(
  edit self,
  pieces: [Piece],
  source: Source,
  ruled_out: fn(Piece, Bound) -> List<Window>,
) {
  var has_changed = false
  for at, piece in pieces {
    for window in ruled_out(piece, @bounds[at]) {
      if not @bounds[at].starts.overlaps(window) { continue }

      match piece.clock {
        :set => @notes.push(Note {
          source,
          message: "disagrees with piece {at + 1}, whose clock was set",
        })
        :reset => {
          @bounds[at].starts = @bounds[at].starts.without(window.first, window.last)
          has_changed = true
        }
      }
    }
  }

  if has_changed and not order.tighten(edit @bounds) { fail Contradiction.evidence(source) }
}
