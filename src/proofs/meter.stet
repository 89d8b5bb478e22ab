// The lemmas about a Meter.
part of meter

// `length_before` is the whole of each run before the last that has begun, and a part of that one.
proof fn only_last_is_cut(runs: [Run], begun: Int, offset: Int) {
  require are_runs(runs), 0 <= begun <= runs.size
  require begun == 0 or runs[begun - 1].from < offset
  require begun == runs.size or runs[begun].from >= offset
  claim length_before(runs, offset)
    == if begun == 0 {
      0
    } else {
      runs[begun - 1].earlier + min(offset, runs[begun - 1].to) - runs[begun - 1].from
    }
}

proof fn one_second_more(runs: [Run], offset: Int) {
  require every j in 0..runs.size {
    every i in 0..j { runs[i].to <= runs[j].from }
  }

  claim length_before(runs, offset + 1) == length_before(runs, offset) + Int(in_run(runs, offset))

  if runs.size > 0 { one_second_more(runs[..runs.size - 1], offset) }
}

proof fn length_is_count(meter: Meter, from: Int, to: Int, start: Int) {
  require from <= to
  decreases to - from
  claim length_before(meter.runs, to - start) - length_before(meter.runs, from - start)
    == range_list(from, to).count(time => meter.holds(time - start))

  if from < to {
    length_is_count(meter, from, to - 1, start)
    one_second_more(meter.runs, to - 1 - start)
  }
}

pub proof fn seconds_are_counted(meter: Meter, period: Period, start: Int) {
  claim meter.seconds(period, start)
    == range_list(period.from, period.to).count(time => meter.holds(time - start))

  length_is_count(meter, period.from, period.to, start)
}

// A piece that's over by the period's end can only lose time by starting earlier.
pub proof fn earlier_is_less(meter: Meter, period: Period, earlier: Int, start: Int) {
  require earlier <= start, meter.ends_by(period.to - start)
  claim meter.seconds(period, earlier) <= meter.seconds(period, start)
}

pub proof fn none_after_period(meter: Meter, period: Period, start: Int) {
  require start >= period.to
  claim meter.seconds(period, start) == 0
}

spec fn Meter.is_floor_at_ends(self, period: Period, window: Window, least: Int) -> Bool {
  least <= @seconds(period, window.first) and least <= @seconds(period, window.last)
}

spec fn Meter.is_floor_at_turns(
  self,
  period: Period,
  starts: Windows,
  run: Run,
  least: Int,
) -> Bool {
  (not starts.holds(period.to - run.from) or least <= @seconds(period, period.to - run.from))
    and (not starts.holds(period.from - run.to) or least <= @seconds(period, period.from - run.to))
}

spec fn Meter.is_turn(self, period: Period, start: Int) -> Bool {
  any run in @runs {
    start == period.to - run.from or start == period.from - run.to
  }
}

// Away from a turn, the time inside is concave.
proof fn bends_down(meter: Meter, period: Period, start: Int) {
  require not meter.is_turn(period, start)
  claim meter.seconds(period, start - 1) + meter.seconds(period, start + 1)
    <= 2 * meter.seconds(period, start)

  // Each way, one second crosses each end of the period.
  one_second_more(meter.runs, period.to - start)
  one_second_more(meter.runs, period.to - start - 1)
  one_second_more(meter.runs, period.from - start)
  one_second_more(meter.runs, period.from - start - 1)
}

// Going downhill by `step`, which is 1 or -1, leads to a turn or to one of the window's ends.
proof fn downhill(meter: Meter, period: Period, window: Window, least: Int, start: Int, step: Int) {
  require step == 1 or step == -1, window.first <= start <= window.last
  require meter.is_floor_at_ends(period, window, least)
  require every turn in window.first..=window.last {
    if meter.is_turn(period, turn) { least <= meter.seconds(period, turn) }
  }

  require meter.seconds(period, start) <= meter.seconds(period, start - step)
  decreases if step == 1 { window.last - start } else { start - window.first }
  claim least <= meter.seconds(period, start)

  if window.first < start < window.last and not meter.is_turn(period, start) {
    bends_down(meter, period, start)
    downhill(meter, period, window, least, start + step, step)
  }
}

proof fn floor_holds_between(
  meter: Meter,
  period: Period,
  starts: Windows,
  window: Window,
  least: Int,
  start: Int,
) {
  require starts.all.has(window), window.first <= start <= window.last
  require meter.is_floor_at_ends(period, window, least)
  require every run in meter.runs { meter.is_floor_at_turns(period, starts, run, least) }
  claim least <= meter.seconds(period, start)

  if meter.seconds(period, start) <= meter.seconds(period, start - 1) {
    downhill(meter, period, window, least, start, 1)
  } else if start > window.first {
    downhill(meter, period, window, least, start - 1, -1)
  }
}
