// Says which placements the evidence allows, for the claims of placement.stet and review.stet. It's
// kept apart from the code that finds them, so that one slip can't change both.
import ./checks { Check }
import ./evidence { Evidence }
import ./log_file { LogFile }
import ./outages { Outage }
import ./pieces { Logger, Piece }

// Whether the order, the outages and the checks allow the pieces to have begun at `starts`.
pub spec fn is_possible(log: LogFile, logger: Logger, evidence: Evidence, starts: [Int]) -> Bool {
  are_in_order(log.pieces, logger, starts)
    and avoid_outages(log.pieces, evidence.outages, evidence.margins.slack, starts)
    and avoid_right_clocks(log.pieces, logger, evidence.checks, evidence.margins.slack, starts)
    and (every i in 0..starts.size {
      piece = log.pieces[i]
      piece.clock == :set or every check in evidence.checks {
        check.allows(piece, starts[i], logger.interval, evidence.margins)
      }
    })
    and explain_clocks(log, logger, evidence, starts)
}

spec fn are_in_order(pieces: [Piece], logger: Logger, starts: [Int]) -> Bool {
  starts.size == pieces.size
    and (every i in 0..starts.size {
      match pieces[i].clock {
        :set => starts[i] == pieces[i].first().stamp
        :reset => logger.started <= starts[i] and ends_at(pieces[i], starts[i]) <= logger.downloaded
      }
    })
    and every i in 1..starts.size { ends_at(pieces[i - 1], starts[i - 1]) <= starts[i] }
}

spec fn ends_at(piece: Piece, start: Int) -> Int {
  start + piece.last().stamp - piece.first().stamp
}

// Whether each piece with a reset clock is wholly before or after each outage.
pub spec fn avoid_outages(pieces: [Piece], listed: [Outage], slack: Int, starts: [Int]) -> Bool {
  every outage in listed, i in 0..min(pieces.size, starts.size) {
    pieces[i].clock == :set
      or outage.allows(starts[i], pieces[i].last().stamp - pieces[i].first().stamp, slack)
  }
}

// Whether each piece with a reset clock is wholly before or after each check, from within the log,
// that found the clock right.
pub spec fn avoid_right_clocks(
  pieces: [Piece],
  logger: Logger,
  written: [Check],
  slack: Int,
  starts: [Int],
) -> Bool {
  every check in written, i in 0..min(pieces.size, starts.size) {
    if pieces[i].clock == :reset
        and logger.started <= check.time <= logger.downloaded
        and check.clock is some(shown)
        and check.time - slack <= shown <= check.time + slack {
      ends_at(pieces[i], starts[i]) <= check.time + slack or starts[i] >= check.time - slack
    }
  }
}

// Whether each check of the clock saw one that was right, one from outside the log, one that had
// only just been reset, one that was reset too near the download to be logged, one that stopped
// too near the log's start to be logged, or some piece's.
pub spec fn explain_clocks(
  log: LogFile,
  logger: Logger,
  evidence: Evidence,
  starts: [Int],
) -> Bool {
  slack = evidence.margins.slack
  unlogged = logger.interval * (1 + log.longest_loss)
  every check in evidence.checks {
    if check.clock is some(shown) {
      check.time - slack <= shown <= check.time + slack
        or not (logger.started <= check.time <= logger.downloaded)
        or 0 <= shown - logger.factory <= unlogged
        or 0 <= shown - logger.factory <= unlogged + (check.time + slack - logger.downloaded)
        or shown >= logger.factory
          and check.time - slack <= logger.started + unlogged
          and precedes_every_clock(log.pieces, logger, starts, check.time - slack)
        or shown >= logger.factory
          and some_piece_showed(log.pieces, starts, shown, check.time, slack)
    }
  }
}

// Whether the first piece's clock may have had yet to be reset, or set, at `moment`.
spec fn precedes_every_clock(pieces: [Piece], logger: Logger, starts: [Int], moment: Int) -> Bool {
  if pieces.is_empty() or starts.is_empty() { return true }

  match pieces[0].clock {
    :set => moment <= starts[0]
    :reset => moment + (pieces[0].first().stamp - logger.factory) <= starts[0]
  }
}

pub spec fn some_piece_showed(
  pieces: [Piece],
  starts: [Int],
  shown: Int,
  time: Int,
  slack: Int,
) -> Bool {
  any i in 0..pieces.size { showed(pieces, starts, i, shown, time, slack) }
}

// However many readings piece `at` missed, its clock can only have run between its neighbors.
pub spec fn showed(
  pieces: [Piece],
  starts: [Int],
  at: Int,
  shown: Int,
  time: Int,
  slack: Int,
) -> Bool {
  if starts.size != pieces.size or not (0 <= at < pieces.size) { return false }

  moment = starts[at] + shown - pieces[at].first().stamp
  time - slack <= moment <= time + slack
    and (at == 0 or ends_at(pieces[at - 1], starts[at - 1]) <= moment)
    and (at == pieces.size - 1 or moment <= starts[at + 1])
}
