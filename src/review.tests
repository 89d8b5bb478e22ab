import ./clinic { Clinic, Episode, Event, Minutes, WatchError, real }
import ./every_sequence

// Episodes with these lengths and events, in a fridge that stays cold.
fn cold_episodes(steps: [(Minutes, Event)], error: WatchError = 0) -> List<Episode> {
  steps.map(((length, event)) => Episode { length, degrees: 5, event, error })
}

fn compare_with_truth(episodes: [Episode], a: u8, b: u8, earlier: [Episode] = []) {
  truth = clinic.after(episodes, earlier) else return
  (from, to) = truth.period(a, b)
  review = truth.review(from, to)

  outside = truth.fridge[from..to].count(degrees => degrees < 2 or degrees > 8)
  expect review.totals.least_outside() <= 60 * outside <= review.totals.greatest_outside()

  for at, piece in review.log.pieces {
    for reading in piece.readings {
      start = real(truth.minute_of(reading)) - piece.offset(reading.stamp)
      expect review.placement.bounds[at].starts.all.any(window => window.has(start))
    }
  }
}

test "what really happened is within the bounds" (episodes: List<Episode>, a: u8, b: u8) {
  compare_with_truth(episodes, a, b)
}

test "what really happened is within the bounds of a log that begins partway" (
  earlier: List<Episode>,
  episodes: List<Episode>,
  a: u8,
  b: u8,
) {
  compare_with_truth(episodes, a, b, earlier)
}

// Generated histories seldom change the clock between the log's start and its first reading.
test "a check of the clock is safe wherever the log begins" {
  steps: [(Minutes, Event); 5] = [
    (1, :cut(20, false)),
    (11, :check_clock),
    (1, :check_clock),
    (1, :set_clock),
    (1, :tear_next_line),
  ]
  (earlier_count, error) = (each(1..=4), each(-3, 3))
  for middle in every_sequence.list(steps, 3) {
    episodes = cold_episodes([steps[0]] + middle + [(41, :cut(60, false))], error)
    compare_with_truth(episodes[earlier_count..], 0, 128, episodes[..earlier_count])
  }
}

// Generated histories seldom put a check among the readings that were missed next to a cut.
test "a check of the clock is safe wherever readings were missed around a cut" {
  steps: [(Minutes, Event); 5] = [
    (11, :cut(20, false)),
    (11, :miss(1)),
    (1, :miss(3)),
    (14, :check_clock),
    (1, :tear_next_line),
  ]
  for middle in every_sequence.list(steps, 5) {
    history = [steps[0]] + middle + [(41, :cut(60, false))]
    compare_with_truth(cold_episodes(history), 0, 128)
  }
}

// Generated histories seldom lose a temperature next to a cut that leaves no step back.
test "the bounds are safe wherever temperatures were lost around a cut" {
  steps: [(Minutes, Event); 5] = [
    (1, :cut(20, false)),
    (1, :miss(1)),
    (1, :spoil_next_temperature),
    (10, :spoil_next_temperature),
    (14, :check_clock),
  ]
  for middle in every_sequence.list(steps, 4) {
    history = [steps[0]] + middle + [(41, :check_clock)]
    compare_with_truth(cold_episodes(history), 0, 128)
  }
}

test "a check of a clock whose every line was torn is no contradiction" {
  var truth = Clinic {}
  history: [(Minutes, Event); 5] = [
    (1, :tear_next_line),
    (1, :cut(1, false)),
    (10, :check_clock),
    (1, :set_clock),
    (10, :set_clock),
  ]
  for (length, event) in history {
    truth.live(Episode { length, degrees: 5, event, error: 0 })
    if event == :check_clock { truth.is_tearing = true }
  }

  review = truth.review(0, 20)
  expect review.log.pieces.size == 1 and review.log.longest_loss == 2
  expect review.placement.notes.map(note => note.source) == [:check(2)]
}
