// Rounds and writes lengths of time, which are kept in seconds.

// `step` is the shortest length that can be written. Minutes keep their seconds, so they're exact.
pub table Unit | step: Int {
  minutes      | 1
  hours        | 360
}

// For a least length, which mustn't grow.
pub fn Unit.round_down(self, seconds: Size) -> Size {
  claim result % @step == 0 and seconds - @step < result <= seconds

  seconds - seconds % @step
}

// For a greatest length, which mustn't shrink.
pub fn Unit.round_up(self, seconds: Size) -> Size {
  claim result % @step == 0 and seconds <= result < seconds + @step

  @round_down(seconds + @step - 1)
}

// Writes the nearest length that this unit has, with a half going up.
pub fn Unit.show(self, seconds: Size) -> Text {
  match self {
    :minutes => if seconds % 60 == 0 {
      "{seconds / 60} min"
    } else {
      "{seconds / 60} min {seconds % 60} s"
    }
    :hours => {
      tenths = (seconds + @step / 2) / @step
      "{tenths / 10}.{tenths % 10} h"
    }
  }
}

// Writes a length that's somewhere from `least` to `greatest`, or has no greatest.
pub fn Unit.show_bounds(self, least: Size, greatest: Size?) -> Text {
  if greatest == least { return @show(least) }

  from = @show(@round_down(least))
  if greatest is some(seconds) { "{from} to {@show(@round_up(seconds))}" } else { "{from} or more" }
}
