// Shows that cutting out the clear time loses none of the rest, wherever the pieces lay.
part of spells

// Whether the time from `from` until `to` is within the span's ends, and no longer than it can be.
spec fn Span.holds(self, from: Int, to: Int) -> Bool {
  @start.time.first <= from
    and to <= @end.time.last
    and (@start.piece is none
      or @start.piece != @end.piece
      or to - from <= @end.time.first - @start.time.first)
}

spec fn some_span_holds(found: [Span], from: Int, to: Int) -> Bool {
  any span in found { span.holds(from, to) }
}

// Whether the edge had been passed at `time`, if the pieces began at `starts`.
spec fn Edge.is_passed(self, bounds: [Bound], starts: [Int], time: Int) -> Bool {
  @time.first <= time
    and if @piece is some(at) {
      0 <= at < min(bounds.size, starts.size)
        and @time.first + (starts[at] - bounds[at].starts.lowest()) <= time
    }
}

// Whether all that's never clear is in a span that was found, or else comes after `edge`.
spec fn misses_nothing(found: [Span], edge: Edge, review: Review, alarm: Alarm) -> Bool {
  every starts: [Int], from: Int, to: Int {
    if is_never_clear(review, alarm, starts, from, to) {
      some_span_holds(found, from, to) or edge.is_passed(review.placement.bounds, starts, from)
    }
  }
}

spec fn Edge.is_at(self, review: Review, at: Int, stamp: Int) -> Bool {
  if not (0 <= at < min(review.log.pieces.size, review.placement.bounds.size)) { return false }

  offset = stamp - review.log.pieces[at].first().stamp
  @piece == at
    and @time.first == review.placement.bounds[at].starts.lowest() + offset
    and @time.last == review.placement.bounds[at].starts.highest() + offset
}

// In the alarm's clear range, a stretch that's in range is clear, and one that's out of it is past.
proof fn stretch_is_read(
  piece: Piece,
  interval: Int,
  alarm: Alarm,
  divided: [Stretch],
  stretch: Stretch,
) {
  require divided.has(stretch)
  require every time: Int, state: State {
    state == :unknown
      or stretches.labels(divided, time, state)
        == stretches.vouches(piece.readings, interval, alarm.clear_range(), time, state)
  }

  claim stretch.state == :unknown or every stamp in stretch.from..stretch.to {
    stands_for(piece, interval, alarm, stamp, stretch.state == :out_of_range)
  }

  prove every stamp in stretch.from..stretch.to { stretches.labels(divided, stamp, stretch.state) }
}

// What's never clear can't overlap a `clear` stretch, so it lies wholly before it or after it.
proof fn cut_misses_nothing(
  found: [Span],
  closed: Span,
  next: Edge,
  review: Review,
  alarm: Alarm,
  at: Int,
  clear: Stretch,
) {
  require closed.end.is_at(review, at, clear.from), next.is_at(review, at, clear.to)
  require clear.from < clear.to, misses_nothing(found, closed.start, review, alarm)
  require every stamp in clear.from..clear.to {
    stands_for(review.log.pieces[at], review.setup.logger.interval, alarm, stamp, false)
  }

  claim misses_nothing(found + [closed], next, review, alarm)

  prove every starts: [Int], from: Int, to: Int {
    if is_never_clear(review, alarm, starts, from, to) {
      some_span_holds(found + [closed], from, to)
        or next.is_passed(review.placement.bounds, starts, from)
    }
  } by {
    prove some_span_holds(found, from, to)
      or closed.holds(from, to)
      or next.is_passed(review.placement.bounds, starts, from)
  }
}

spec fn are_shorter(found: [Span], open: Span, length: Int) -> Bool {
  open.least < length and every span in found { span.least < length }
}

proof fn run_is_found(review: Review, alarm: Alarm, at: Int, run: Stretch) {
  require 0 <= at < review.log.pieces.size
  require every stamp in run.from..run.to {
    stands_for(review.log.pieces[at], review.setup.logger.interval, alarm, stamp, true)
  }

  claim run.to - run.from < alarm.length or has_run(review, alarm, alarm.length)
}
