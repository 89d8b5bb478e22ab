// Brings together all that can be worked out from a log and its evidence.
part proofs/review

import ./evidence { Evidence }
import ./log_file { LogFile }
import ./options { Setup }
import ./order
import ./pieces { Piece }
import ./placement { Placement }
import ./possible { is_possible }
import ./stretches { Stretch }
import ./temperature { State }
import ./totals { Totals }

// `stretches` has a list for each of the log's pieces.
pub type Review {
  pub readonly setup: Setup,
  pub readonly log: LogFile,
  pub readonly evidence: Evidence,
  pub readonly placement: Placement,
  pub readonly stretches: List<List<Stretch>>,
  pub readonly totals: Totals,
}
  claim placement.are_bounds_of(@placement.bounds, @log.pieces)
  claim every starts: [Int] {
    if is_possible(@log, @setup.logger, @evidence, starts) {
      order.allows(@placement.bounds, starts)
    }
  }
  claim are_stretches_of(@stretches, @log.pieces, @setup)
  claim is_least_read(@totals.in_range, :in_range, @log.pieces, @placement, @setup)
  claim is_least_read(@totals.out_of_range, :out_of_range, @log.pieces, @placement, @setup)
  claim @totals.in_range + @totals.out_of_range + @totals.unknown
    == @setup.period.to - @setup.period.from

pub spec fn are_stretches_of(divided: [List<Stretch>], pieces: [Piece], setup: Setup) -> Bool {
  divided.size == pieces.size and every i in 0..pieces.size {
    stretches.covers(divided[i], pieces[i].first().stamp, pieces[i].last().stamp)
      and every time: Int, state: State {
        state == :unknown
          or stretches.labels(divided[i], time, state) == stretches.vouches(
            pieces[i].readings,
            setup.logger.interval,
            setup.range,
            time,
            state,
          )
      }
  }
}

// Whether a reading in `state` stands for the real `time`, if the pieces began at `starts`.
pub spec fn is_read(pieces: [Piece], starts: [Int], setup: Setup, time: Int, state: State) -> Bool {
  any i in 0..min(pieces.size, starts.size) {
    stamp = pieces[i].first().stamp + (time - starts[i])
    stretches.vouches(pieces[i].readings, setup.logger.interval, setup.range, stamp, state)
  }
}

pub spec fn seconds_read(pieces: [Piece], starts: [Int], setup: Setup, state: State) -> Int {
  range_list(setup.period.from, setup.period.to)
    .count(time => is_read(pieces, starts, setup, time, state))
}

// Whether readings in `state` stand for this many of the period's seconds however the pieces are
// placed, and in one placement for no more.
pub spec fn is_least_read(
  seconds: Int,
  state: State,
  pieces: [Piece],
  placed: Placement,
  setup: Setup,
) -> Bool {
  (every starts: [Int] {
    if order.allows(placed.bounds, starts) { seconds <= seconds_read(pieces, starts, setup, state) }
  })
    and any starts: [Int] {
      order.allows(placed.bounds, starts) and seconds == seconds_read(pieces, starts, setup, state)
    }
}

pub fn Review.new(take setup: Setup, take log: LogFile, take evidence: Evidence) -> Review {
  claim if succeeds {
    result.setup == setup and result.log == log and result.evidence == evidence
  }

  claim every starts: [Int] {
    if is_possible(log, setup.logger, evidence, starts) { succeeds }
  }

  placed = placement.place(log, setup.logger, evidence)
  divided = log.pieces.map(piece => stretches.of(piece, setup.logger.interval, setup.range))
  sums = totals.of(divided, placed.bounds, setup.period)
  proof stretches_are_read(sums.in_range, :in_range, divided, log.pieces, placed, setup)
  proof stretches_are_read(sums.out_of_range, :out_of_range, divided, log.pieces, placed, setup)
  Review { setup, log, evidence, placement: placed, stretches: divided, totals: sums }
}

// Whether a temperature in the safe range was logged in the interval up to the real `time`.
spec fn has_cold_reading(pieces: [Piece], starts: [Int], setup: Setup, time: Int) -> Bool {
  any i in 0..min(pieces.size, starts.size) {
    any reading in pieces[i].readings {
      taken = starts[i] + (reading.stamp - pieces[i].readings[0].stamp)
      taken <= time < taken + setup.logger.interval
        and reading.celsius is some(celsius)
        and setup.range.low <= celsius <= setup.range.high
    }
  }
}

// The harm to rule out, in words of its own: wherever the pieces really were, the worst case has
// room for every second that had no cold reading behind it.
pub proof fn unread_time_is_never_safe(review: Review, starts: [Int]) {
  require is_possible(review.log, review.setup.logger, review.evidence, starts)
  claim range_list(review.setup.period.from, review.setup.period.to)
      .count(time => not has_cold_reading(review.log.pieces, starts, review.setup, time))
    <= review.totals.out_of_range + review.totals.unknown

  (logged, setup) = (review.log.pieces, review.setup)

  counts_overlap(
    range_list(setup.period.from, setup.period.to),
    time => is_read(logged, starts, setup, time, :in_range),
    time => not has_cold_reading(logged, starts, setup, time),
  )
}
