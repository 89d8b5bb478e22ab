// The outages and the checks together, and the order in which they're applied.
import ./checks { Check, Margins }
import ./outages { Outage }
import ./pieces { Logger }

pub data Evidence {
  outages: List<Outage> = [],
  checks: List<Check> = [],
  margins: Margins = Margins {},  // The slack applies to outages too.
}

// A line of evidence.
pub type Source = outage(line: Int) | check(line: Int)

// Evidence that says where a piece can't have been, whatever became of the others. A wrong clock
// isn't of this kind, since it only speaks of the piece that it saw: see wrong_clocks.stet.
pub type Constraint = outage(Outage) | temperature(Check) | right_clock(Check)

// Their order decides the order of the notes, and which line a contradiction names.
pub fn Evidence.constraints(self, logger: Logger) -> List<Constraint> {
  temperatures = @checks.filter(check => check.celsius is not none)
  right_clocks =
    @checks.filter(check => check.found_clock_right(@margins.slack) and check.is_during_log(logger))
  @outages.map(outage => Constraint.outage(outage))
    + temperatures.map(check => Constraint.temperature(check))
    + right_clocks.map(check => Constraint.right_clock(check))
}
