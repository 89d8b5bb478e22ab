// Finds the spells in which an alarm may have been reached, and judges them.
part proofs/spells

import ./alarms { Alarm, Verdict }
import ./checks { Check }
import ./order { Bound }
import ./pieces { Piece }
import ./review { Review }
import ./stretches { Stretch }
import ./temperature { Celsius, State }
import ./windows { Window }

// All that lies between one stretch of clear time and the next. Its lengths are in seconds.
pub data Spell {
  earliest_start: Int,
  latest_end: Int,
  least: Int,
  greatest: Int?,  // none if it may go on beyond the log
  seen: Celsius?,
  verdict: Verdict,
}

// Where clear time stops or begins in a piece, or else an outer end, which is in none.
data Edge { time: Window, piece: Int? }

// A spell as the log alone shows it. `logged` is its worst reading past the limit.
data Span { start: Edge, end: Edge, least: Int = 0, logged: Celsius? = none }

// Whether a reading stands for the time when the piece's clock showed `stamp`, and is past the
// limit or isn't, as `is_past` says.
spec fn stands_for(piece: Piece, interval: Int, alarm: Alarm, stamp: Int, is_past: Bool) -> Bool {
  any i in 0..piece.readings.size - 1 {
    (reading, next) = (piece.readings[i], piece.readings[i + 1])
    reading.stamp <= stamp < min(next.stamp, reading.stamp + interval)
      and next.lost_before == 0
      and reading.celsius is some(celsius)
      and is_past
        == if alarm.kind == :heat { celsius > alarm.limit } else { celsius <= alarm.limit }
  }
}

// Whether the pieces may have begun at `starts`, leaving no clear time from `from` until `to`,
// which are between the outer ends.
spec fn is_never_clear(review: Review, alarm: Alarm, starts: [Int], from: Int, to: Int) -> Bool {
  (logger, period, logged) = (review.setup.logger, review.setup.period, review.log.pieces)
  order.allows(review.placement.bounds, starts)
    and min(logger.started, period.from) <= from < to <= max(logger.downloaded, period.to)
    and every i in 0..min(logged.size, starts.size), time in from..to {
      stamp = logged[i].first().stamp + (time - starts[i])
      not stands_for(logged[i], logger.interval, alarm, stamp, false)
    }
}

// Whether the time from `from` until `to` is as long as the alarm, and touches the period.
spec fn is_reportable(review: Review, alarm: Alarm, from: Int, to: Int) -> Bool {
  to - from >= alarm.length and from <= review.setup.period.to and to >= review.setup.period.from
}

spec fn is_reported(listed: [Spell], from: Int, to: Int) -> Bool {
  any spell in listed {
    spell.verdict != :ruled_out and spell.earliest_start <= from and to <= spell.latest_end
  }
}

// Whether readings past the limit stand for `length` seconds of one piece, without a break.
spec fn has_run(review: Review, alarm: Alarm, length: Int) -> Bool {
  any piece in review.log.pieces, first: Int {
    every stamp in first..first + length {
      stands_for(piece, review.setup.logger.interval, alarm, stamp, true)
    }
  }
}

// Returns the spells to list, in order. They aren't cut at the period's ends.
pub fn of(review: Review, alarm: Alarm) -> List<Spell> {
  // However the pieces lay, an alarm that may have been reached is listed, and isn't ruled out.
  claim every starts: [Int], from: Int, to: Int {
    if is_never_clear(review, alarm, starts, from, to) and is_reportable(review, alarm, from, to) {
      is_reported(result, from, to)
    }
  }

  // It's only certain if readings past the limit stand for its whole length.
  claim every spell in result {
    if spell.verdict == :certain { has_run(review, alarm, alarm.length) }
  }

  written = review.evidence.checks
    .filter(check => check.celsius is some(celsius) and alarm.is_past(celsius))
    .sorted_by(check => check.time)

  found = spans(review, alarm)
  var listed = List<Spell>()
  for at, span in found {
    invariant every from: Int, to: Int {
      if some_span_holds(found[..at], from, to) and is_reportable(review, alarm, from, to) {
        is_reported(listed, from, to)
      }
    }

    if span.longest() == 0 and span.logged is none { continue }
    if not review.setup.period.touches(span.start.time.first, span.end.time.last) { continue }

    spell = span.judge(alarm, written)
    if spell.verdict != :ruled_out or spell.seen is not none { listed.push(spell) }
  }

  listed
}

pub fn worst_verdict(spells: [Spell]) -> Verdict {
  claim (result == :ruled_out) == spells.all(spell => spell.verdict == :ruled_out)
  claim (result == :certain) == spells.any(spell => spell.verdict == :certain)

  spells.min_by(spell => Int(spell.verdict))?.verdict else :ruled_out
}

fn outer_end(time: Int) -> Edge {
  Edge { time: Window { first: time, last: time }, piece: none }
}

// Cuts the clear time out from between the outer ends. Some of what's left may hold nothing.
fn spans(review: Review, alarm: Alarm) -> List<Span> {
  claim every starts: [Int], from: Int, to: Int {
    if is_never_clear(review, alarm, starts, from, to) { some_span_holds(result, from, to) }
  }

  claim every span in result {
    span.least < alarm.length or has_run(review, alarm, alarm.length)
  }

  (logger, period) = (review.setup.logger, review.setup.period)
  first = outer_end(min(logger.started, period.from))
  last = outer_end(max(logger.downloaded, period.to))

  var found = List<Span>(), open = Span { start: first, end: last }
  for at, piece in review.log.pieces {
    invariant open.end == last and misses_nothing(found, open.start, review, alarm)
    invariant has_run(review, alarm, alarm.length) or are_shorter(found, open, alarm.length)

    start = review.placement.bounds[at].starts.hull()
    divided = stretches.of(piece, logger.interval, alarm.clear_range())
    for stretch in divided {
      // Time that's never clear is in a span that was found, or comes after the open one's start.
      invariant open.end == last and misses_nothing(found, open.start, review, alarm)
      invariant has_run(review, alarm, alarm.length) or are_shorter(found, open, alarm.length)

      proof stretch_is_read(piece, logger.interval, alarm, divided, stretch)
      if stretch.state == :out_of_range {
        proof run_is_found(review, alarm, at, stretch)
        open.add_run(stretch, piece, alarm)
      } else if stretch.state == :in_range and stretch.from < stretch.to {
        end = Edge { time: start.plus(piece.offset(stretch.from)), piece: at }
        next = Edge { time: start.plus(piece.offset(stretch.to)), piece: at }
        closed = Span { ..open, end }
        proof cut_misses_nothing(found, closed, next, review, alarm, at, stretch)
        found.push(closed)
        open = Span { start: next, end: last }
      }
    }
  }

  found.push(open)
  found
}

// Takes in a stretch that's past the limit, with its last reading even if that stands for no time.
fn Span.add_run(edit self, run: Stretch, piece: Piece, alarm: Alarm) {
  @least = max(@least, run.to - run.from)
  readings = piece.readings_between(piece.offset(run.from), piece.offset(run.to))
  @logged = alarm.worst([@logged] + readings.map(reading => reading.celsius))
}

// The most time that it can hold. A piece moves as a whole, so its own edges stay as far apart.
fn Span.longest(self) -> Int {
  is_in_one_piece = @start.piece is not none and @start.piece == @end.piece
  (if is_in_one_piece { @end.time.first } else { @end.time.last }) - @start.time.first
}

// `written` has the checks that are past the limit, in order of time.
fn Span.judge(self, alarm: Alarm, written: [Check]) -> Spell {
  (earliest_start, latest_end) = (@start.time.first, @end.time.last)
  from = written.partition_point(check => check.time < earliest_start)
  to = written.partition_point(check => check.time <= latest_end)
  seen = alarm.worst([@logged] + written[from..to].map(check => check.celsius))

  reaches_outer_end = @start.piece is none or @end.piece is none
  greatest: Int? = if reaches_outer_end and seen is not none { none } else { @longest() }
  verdict = alarm.verdict(@least, greatest, seen)
  Spell { earliest_start, latest_end, least: @least, greatest, seen, verdict }
}
