// The heat and freeze alarms, which staff judge vaccine by.
import ./temperature { Celsius, Degrees, SafeRange }

// No two temperatures are closer than this.
const finest_step: Degrees = 0.0001

pub type Kind = heat | freeze

// It's reached by `length` seconds past the limit, without a break.
pub data Alarm { kind: Kind, limit: Celsius, length: Size }
  where length > 0, kind == :heat or limit < 500

pub fn Alarm.is_past(self, celsius: Celsius) -> Bool {
  match @kind {
    :heat => celsius > @limit
    :freeze => celsius <= @limit
  }
}

// The temperatures that aren't past the limit.
pub fn Alarm.clear_range(self) -> SafeRange {
  claim every celsius: Celsius {
    (result.low <= celsius <= result.high) == not @is_past(celsius)
  }

  match @kind {
    :heat => SafeRange { low: -273.15, high: @limit }
    :freeze => SafeRange { low: @limit + finest_step, high: 500 }
  }
}

// The temperature that's furthest past the limit, if any is past it.
pub fn Alarm.worst(self, temperatures: [Celsius?]) -> Celsius? {
  known = temperatures.filter_map(celsius => celsius)
  extreme = try match @kind {
    :heat => known.max()
    :freeze => known.min()
  }

  if @is_past(extreme) { extreme } else { none }
}

// The worst comes first.
pub table Verdict | label: Str {
  certain         | "CERTAIN"
  possible        | "POSSIBLE"
  unknown         | "UNKNOWN"
  ruled_out       | "ruled out"
}

// Judges a spell by its least and greatest lengths. It has no greatest if it may outlast the log.
pub fn Alarm.verdict(self, least: Int, greatest: Int?, seen: Celsius?) -> Verdict {
  if least >= @length { return :certain }
  if greatest is some(seconds) and seconds < @length { return :ruled_out }
  if seen is none { :unknown } else { :possible }
}
