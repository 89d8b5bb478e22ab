// Says which totals the report may give, for the claims of report.stet and totals.stet. It's kept
// apart from the code that rounds and prints them, so that one slip can't change both.
import ./lengths { Unit }
import ./order
import ./review { Review, is_least_read, seconds_read }
import ./totals { Totals }

// Whether these are the totals that the readings give, over every placement of the pieces.
pub spec fn are_exact(totals: Totals, review: Review) -> Bool {
  (logged, placed, setup) = (review.log.pieces, review.placement, review.setup)
  is_least_read(totals.in_range, :in_range, logged, placed, setup)
    and is_least_read(totals.out_of_range, :out_of_range, logged, placed, setup)
    and totals.period() == setup.period.to - setup.period.from
    and totals.in_range + totals.out_of_range + totals.unknown == totals.period()
    and totals.least_outside() == totals.out_of_range
    and totals.greatest_outside() == totals.period() - totals.in_range
}

// The harm that rounding mustn't do: wherever the pieces really were, these totals claim no time
// that wasn't read, and the worst case has room for all that wasn't read as cold. They add up, and
// writing them rounds them no further.
pub spec fn are_safe_to_show(totals: Totals, review: Review, unit: Unit) -> Bool {
  (logged, setup) = (review.log.pieces, review.setup)
  (every starts: [Int] {
    cold = seconds_read(logged, starts, setup, :in_range)
    warm = seconds_read(logged, starts, setup, :out_of_range)
    if order.allows(review.placement.bounds, starts) {
      totals.in_range <= cold
        and totals.out_of_range <= warm
        and totals.least_outside() <= warm
        and totals.greatest_outside() >= setup.period.to - setup.period.from - cold
    }
  })
    and totals.in_range + totals.out_of_range + totals.unknown == totals.period()
    and are_whole(totals, unit)
}

// Whether each figure that's printed is a whole number of the unit's steps.
pub spec fn are_whole(totals: Totals, unit: Unit) -> Bool {
  totals.in_range % unit.step == 0
    and totals.out_of_range % unit.step == 0
    and totals.unknown % unit.step == 0
    and totals.period() % unit.step == 0
    and totals.least_outside() % unit.step == 0
    and totals.greatest_outside() % unit.step == 0
}
