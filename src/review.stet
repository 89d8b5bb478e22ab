// Brings together all that can be worked out from a log and its evidence.
import ./log_file { LogFile }
import ./options { Setup }
import ./placement { Evidence, Placement }
import ./stretches { Stretch }
import ./totals { Totals }

// `stretches` has a list for each of the log's pieces.
pub data Review {
  setup: Setup,
  log: LogFile,
  evidence: Evidence,
  placement: Placement,
  stretches: List<List<Stretch>>,
  totals: Totals,
}

pub fn Review.new(take setup: Setup, take log: LogFile, take evidence: Evidence) -> Review {
  placed = placement.place(log, setup.logger, evidence)
  divided = log.pieces.map(piece => stretches.of(piece, setup.logger.interval, setup.range))
  sums = totals.of(divided, placed.bounds, setup.period)
  Review { setup, log, evidence, placement: placed, stretches: divided, totals: sums }
}
