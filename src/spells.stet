// Finds the spells in which an alarm may have been reached, and judges them.
import ./alarms { Alarm, Verdict }
import ./checks { Check }
import ./pieces { Piece }
import ./review { Review }
import ./stretches { Stretch }
import ./temperature { Celsius }
import ./windows { Window }

// All that lies between one stretch of clear time and the next. Its lengths are in seconds.
pub data Spell {
  earliest_start: Int,
  latest_end: Int,
  least: Int,
  greatest: Int?,  // none if it may go on beyond the log
  seen: Celsius?,
  verdict: Verdict,
}

// Where clear time stops or begins in a piece, or else an outer end, which is in none.
data Edge { time: Window, piece: Int? }

// A spell as the log alone shows it. `logged` is its worst reading past the limit.
data Span { start: Edge, end: Edge, least: Int, logged: Celsius? }

// Returns the spells to list, in order. They aren't cut at the period's ends.
pub fn of(review: Review, alarm: Alarm) -> List<Spell> {
  written = review.evidence.checks
    .filter(check => check.celsius is some(celsius) and alarm.is_past(celsius))
    .sorted_by(check => check.time)

  var listed = List<Spell>()
  for span in spans(review, alarm) {
    if span.longest() == 0 and span.logged is none { continue }
    if not review.setup.period.touches(span.start.time.first, span.end.time.last) { continue }

    spell = span.judge(alarm, written)
    if spell.verdict != :ruled_out or spell.seen is not none { listed.push(spell) }
  }

  listed
}

pub fn worst_verdict(spells: [Spell]) -> Verdict {
  spells.min_by(spell => Int(spell.verdict))?.verdict else :ruled_out
}

fn outer_end(time: Int) -> Edge {
  Edge { time: Window { first: time, last: time }, piece: none }
}

// Cuts the clear time out from between the outer ends. Some of what's left may hold nothing.
fn spans(review: Review, alarm: Alarm) -> List<Span> {
  (logger, period) = (review.setup.logger, review.setup.period)
  first = outer_end(min(logger.started, period.from))
  last = outer_end(max(logger.downloaded, period.to))

  var found: List<Span> = [Span { start: first, end: last, least: 0, logged: none }]
  for at, piece in review.log.pieces {
    start = review.placement.bounds[at].starts.hull()
    for stretch in stretches.of(piece, logger.interval, alarm.clear_range()) {
      edit open = found[found.size - 1]
      if stretch.state == :out_of_range {
        open.add_run(stretch, piece, alarm)
      } else if stretch.state == :in_range and stretch.from < stretch.to {
        open.end = Edge { time: start.plus(piece.offset(stretch.from)), piece: at }
        next = Edge { time: start.plus(piece.offset(stretch.to)), piece: at }
        found.push(Span { start: next, end: last, least: 0, logged: none })
      }
    }
  }

  found
}

// Takes in a stretch that's past the limit, with its last reading even if that stands for no time.
fn Span.add_run(edit self, run: Stretch, piece: Piece, alarm: Alarm) {
  @least = max(@least, run.to - run.from)
  readings = piece.readings_between(piece.offset(run.from), piece.offset(run.to))
  @logged = alarm.worst([@logged] + readings.map(reading => reading.celsius))
}

// The most time that it can hold. A piece moves as a whole, so its own edges stay as far apart.
fn Span.longest(self) -> Int {
  is_in_one_piece = @start.piece is not none and @start.piece == @end.piece
  (if is_in_one_piece { @end.time.first } else { @end.time.last }) - @start.time.first
}

// `written` has the checks that are past the limit, in order of time.
fn Span.judge(self, alarm: Alarm, written: [Check]) -> Spell {
  (earliest_start, latest_end) = (@start.time.first, @end.time.last)
  from = written.partition_point(check => check.time < earliest_start)
  to = written.partition_point(check => check.time <= latest_end)
  seen = alarm.worst([@logged] + written[from..to].map(check => check.celsius))

  reaches_outer_end = @start.piece is none or @end.piece is none
  greatest: Int? = if reaches_outer_end and seen is not none { none } else { @longest() }
  verdict = alarm.verdict(@least, greatest, seen)
  Spell { earliest_start, latest_end, least: @least, greatest, seen, verdict }
}
