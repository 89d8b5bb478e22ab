// These use the logger and the helpers of placement.tests.

import ./checks { Check }

test "a check of the clock pins its piece, to within the slack" {
  expect starts_of(place(log_of([0, 30]), logger, clock_checks([(50, 20)], slack: 2)))
    == [[(28, 32)]]
  expect starts_of(place(log_of([0, 30]), logger, clock_checks([(100, 35)]))) == [[(65, 65)]]
}

test "a check that fits two pieces is only used once another has settled which" {
  log = log_of([0, 20, 0, 20])
  unsettled = place(log, logger, clock_checks([(50, 15)]))
  expect starts_of(unsettled) == [[(0, 60)], [(20, 80)]]
  expect unsettled.notes.map(note => note.source) == [:check(2)]

  settled = place(log, logger, clock_checks([(50, 15), (90, 15)]))
  expect starts_of(settled) == [[(35, 35)], [(75, 75)]] and settled.notes.is_empty()
}

test "a check isn't pinned to one piece if readings that another lost could explain it" {
  var log = log_of([0, 10, 0, 30])
  log.longest_loss = each(0, 1)
  expect starts_of(place(log, logger, clock_checks([(50, 25)]))) == [[(0, 60)], [(10, 70)]]

  // Here it's the second piece whose first readings may have been missed.
  expect starts_of(place(log_of([0, 40, 40, 50]), logger, clock_checks([(60, 15)])))
    == [[(0, 50)], [(40, 90)]]
}

test "a piece's clock can't be seen once the next has begun, or before the last has ended" {
  expect starts_of(place(log_of([0, 10, 0, 60]), logger, clock_checks([(50, 25)])))
    == [[(0, 15)], [(25, 25)]]
  expect starts_of(place(log_of([0, 60, 50, 60]), logger, clock_checks([(40, 20)])))
    == [[(20, 20)], [(80, 90)]]
}

test "a check that's far from its piece's readings is left out, unless lost lines explain it" {
  var log = log_of([0, 30])
  far = place(log, logger, clock_checks([(50, 41)]))
  expect starts_of(far) == [[(0, 70)]]
  expect far.notes.map(note => note.message) == ["clock not used: the log has no reading near it"]

  log.longest_loss = 1
  expect starts_of(place(log, logger, clock_checks([(50, 41)]))) == [[(9, 9)]]
}

test "a clock that's right can settle which piece another check saw" {
  (log, checks) = (log_of([0, 20, 0, 20]), clock_checks([(50, 15), (19, real + 19)]).checks)
  settled = place(log, logger, Evidence { checks: each(checks, checks.reversed()) })
  expect starts_of(settled) == [[(35, 35)], [(55, 80)]] and settled.notes.is_empty()
}

test "a clock that has just restarted or was seen outside the log pins nothing" {
  seen = each((-1, real - 1), (101, real + 101), (50, 9), (50, 10), (-1, 20), (101, 35))
  expect starts_of(place(log_of([0, 30]), logger, clock_checks([seen]))) == [[(0, 70)]]
}

test "a check at the log's start only pins a clock that must have been running by then" {
  fresh = place(log_of([0, 30]), logger, clock_checks([(10, 20)]))
  expect starts_of(fresh) == [[(0, 70)]]
  expect fresh.notes.map(note => note.message) == ["clock not used: {Doubt.before_log.reason}"]

  expect starts_of(place(log_of([500, 530]), logger, clock_checks([(0, 495)]))) == [[(5, 5)]]
}

test "a check that a later one shows to be impossible is refused" {
  expect place(log_of([0, 20]), logger, clock_checks([(60, 45), (90, 15)])) fails :evidence(
    :check(2)
  )
}

// The bounds, and what was noted of each check, or none if the checks are refused.
fn outcome_of(log: LogFile, checks: List<Check>, slack: Size) -> (List<Bound>, Set<Text>)? {
  placed = place(log, logger, Evidence { checks, margins: Margins { slack } }) catch _ {
    return none
  }

  (placed.bounds, Set.of(placed.notes.map(note => "{note.source}: {note.message}")))
}

test "the order of the checks makes no difference" {
  stamps: [List<Stamp>; 3] = [[0, 20], [0, 30, 0, 20], [0, 10, 0, 30, 15, 35]]
  (log, slack) = (log_of(stamps[each(0..3)]), each(0, 4))
  seen = List.filled_by(60, n => (14 + 9 * (n / 6), 11 + 7 * (n % 6)))
  for at, one in seen {
    for other in seen[..at] {
      checks = clock_checks([one, other]).checks
      expect outcome_of(log, checks, slack) == outcome_of(log, checks.reversed(), slack)
    }
  }
}

test "a clock that no piece can have shown is refused" {
  expect place(log_of([0, 30]), logger, clock_checks([
    each((50, 51), (11, 20), (50, -1)),
  ])) fails :evidence(:check(2))
  expect place(log_of([real, real + 90]), logger, clock_checks([(50, real + 20)])) fails :evidence(
    :check(2)
  )
}
