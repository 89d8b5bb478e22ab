// Carries the totals' claims from the stretches back to the readings.
part of review

proof fn stretches_are_read(
  seconds: Int,
  state: State,
  divided: [List<Stretch>],
  logged: [Piece],
  placed: Placement,
  setup: Setup,
) {
  require state != :unknown, are_stretches_of(divided, logged, setup)
  require totals.is_least(seconds, divided, placed.bounds, setup.period, state)
  claim is_least_read(seconds, state, logged, placed, setup)

  prove every starts: [Int] {
    totals.seconds_in(divided, starts, setup.period, state)
      == seconds_read(logged, starts, setup, state)
  } by {
    count_same(
      range_list(setup.period.from, setup.period.to),
      time => totals.was_in(divided, starts, time, state),
      time => is_read(logged, starts, setup, time, state),
    )
  }
}
