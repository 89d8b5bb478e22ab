import ./sample_pieces

const real = 1_000_000_000
const logger = Logger { factory: 0, started: real, downloaded: real + 100, interval: 10 }

fn log_of(stamps: [Stamp]) -> LogFile {
  LogFile { pieces: sample_pieces.from_stamps(stamps, logger) }
}

// Each piece's windows, in seconds since the log started.
fn starts_of(placement: Placement) -> List<List<(Int, Int)>> {
  placement.bounds.map(
    bound => bound.starts.all.map(window => (window.first - real, window.last - real))
  )
}

fn outage(line: Int, start: Int, end: Int) -> Outage {
  Outage { line, start: real + start, end: real + end }
}

test "order alone keeps a piece between its neighbors" {
  log = log_of([real, real + 10, 0, 20, 0, 30, real + 90])
  expect starts_of(place(log, logger, Evidence {}))
    == [[(0, 0)], [(10, 40)], [(30, 60)], [(90, 90)]]
}

test "a piece that fits on both sides of an outage keeps both" {
  outages: List<Outage> = [outage(2, 40, 60)]
  expect starts_of(place(log_of([0, 30]), logger, Evidence { outages })) == [[(0, 10), (60, 70)]]
  expect starts_of(place(log_of([0, 30]), logger, Evidence {
    outages,
    margins: Margins { slack: 5 },
  })) == [[(0, 15), (55, 70)]]

  expect starts_of(place(log_of([0, 30, 0, 30]), logger, Evidence { outages }))
    == [[(0, 10)], [(60, 70)]]
}

test "evidence that leaves no room is refused" {
  expect place(log_of([0, 60, 0, 41]), logger, Evidence {}) fails :no_room
  expect place(log_of([0, 60]), logger, Evidence {
    outages: [outage(2, 0, 5), outage(3, 50, 51)],
  }) fails :evidence(:outage(3))
}

test "an outage doesn't move a piece whose clock was set" {
  placement = place(log_of([real, real + 50]), logger, Evidence { outages: [outage(2, 20, 30)] })
  expect starts_of(placement) == [[(0, 0)]]
  expect placement.notes.map(note => note.source) == [:outage(2)]
}

test "a warm check can't fall among cold readings" {
  evidence = Evidence { checks: [Check { line: 2, time: real + 30, celsius: 12 }] }
  expect starts_of(place(log_of([0, 10, 20]), logger, evidence)) == [[(0, 10), (30, 80)]]
  expect place(log_of(List.filled_by(9, n => Stamp(10 * n))), logger, evidence) fails :evidence(
    :check(2)
  )
}

// Checks of the clock, as (seconds since the log started, what it showed), from line 2 on.
fn sightings(seen: [(Int, Int)], slack: Size = 0) -> Evidence {
  Evidence {
    checks: List.filled_by(seen.size, at => Check {
      line: at + 2,
      time: real + seen[at].0,
      clock: Stamp(seen[at].1),
    }),
    margins: Margins { slack },
  }
}

test "a check of the clock pins its piece, to within the slack" {
  expect starts_of(place(log_of([0, 30]), logger, sightings([(50, 20)], slack: 2))) == [[(28, 32)]]
  expect starts_of(place(log_of([0, 30]), logger, sightings([(100, 35)]))) == [[(65, 65)]]
}

test "a check that fits two pieces is only used once another has settled which" {
  log = log_of([0, 20, 0, 20])
  unsettled = place(log, logger, sightings([(50, 15)]))
  expect starts_of(unsettled) == [[(0, 60)], [(20, 80)]]
  expect unsettled.notes.map(note => note.source) == [:check(2)]

  settled = place(log, logger, sightings([(50, 15), (90, 15)]))
  expect starts_of(settled) == [[(35, 35)], [(75, 75)]] and settled.notes.is_empty()
}

test "a check isn't pinned to one piece if readings that another lost could explain it" {
  var log = log_of([0, 10, 0, 30])
  log.longest_loss = each(0, 1)
  expect starts_of(place(log, logger, sightings([(50, 25)]))) == [[(0, 60)], [(10, 70)]]

  // Here it's the second piece whose first readings may have been missed.
  expect starts_of(place(log_of([0, 40, 40, 50]), logger, sightings([(60, 15)])))
    == [[(0, 50)], [(40, 90)]]
}

test "a piece's clock can't be seen once the next has begun, or before the last has ended" {
  expect starts_of(place(log_of([0, 10, 0, 60]), logger, sightings([(50, 25)])))
    == [[(0, 15)], [(25, 25)]]
  expect starts_of(place(log_of([0, 60, 50, 60]), logger, sightings([(40, 20)])))
    == [[(20, 20)], [(80, 90)]]
}

test "a check that's far from its piece's readings is left out, unless lost lines explain it" {
  var log = log_of([0, 30])
  far = place(log, logger, sightings([(50, 41)]))
  expect starts_of(far) == [[(0, 70)]]
  expect far.notes.map(note => note.message) == ["clock not used: the log has no reading near it"]

  log.longest_loss = 1
  expect starts_of(place(log, logger, sightings([(50, 41)]))) == [[(9, 9)]]
}

test "a clock that's right, to within the slack, keeps a reset piece to either side" {
  expect starts_of(place(log_of([0, 30]), logger, sightings([(50, real + 50)])))
    == [[(0, 20), (50, 70)]]

  nearly_right = sightings([(50, real + each(48, 50, 52))], slack: 2)
  expect starts_of(place(log_of([0, 30]), logger, nearly_right)) == [[(0, 22), (48, 70)]]
  expect starts_of(place(log_of([0, 52]), logger, nearly_right)) == [[(0, 0), (48, 48)]]
  expect place(log_of([0, 53]), logger, nearly_right) fails :evidence(:check(2))
}

test "a clock that's right agrees with a set clock's piece, and gets no note" {
  placed = place(log_of([real, real + 60, 0, 30]), logger, sightings([(50, real + 50)]))
  expect starts_of(placed) == [[(0, 0)], [(60, 70)]] and placed.notes.is_empty()
}

test "a clock that's right can settle which piece another check saw" {
  (log, checks) = (log_of([0, 20, 0, 20]), sightings([(50, 15), (19, real + 19)]).checks)
  settled = place(log, logger, Evidence { checks: each(checks, checks.reversed()) })
  expect starts_of(settled) == [[(35, 35)], [(55, 80)]] and settled.notes.is_empty()
}

test "a clock that has just restarted or was seen outside the log pins nothing" {
  seen = each((-1, real - 1), (101, real + 101), (50, 9), (50, 10), (-1, 20), (101, 35))
  expect starts_of(place(log_of([0, 30]), logger, sightings([seen]))) == [[(0, 70)]]
}

test "a check at the log's start only pins a clock that must have been running by then" {
  fresh = place(log_of([0, 30]), logger, sightings([(10, 20)]))
  expect starts_of(fresh) == [[(0, 70)]]
  expect fresh.notes.map(note => note.message) == ["clock not used: {Doubt.before_log.reason}"]

  expect starts_of(place(log_of([500, 530]), logger, sightings([(0, 495)]))) == [[(5, 5)]]
}

test "a check that a later one shows to be impossible is refused" {
  expect place(log_of([0, 20]), logger, sightings([(60, 45), (90, 15)])) fails :evidence(:check(2))
}

// The bounds, and what was noted of each check, or none if the checks are refused.
fn outcome_of(log: LogFile, checks: List<Check>, slack: Size) -> (List<Bound>, Set<Text>)? {
  placed = place(log, logger, Evidence { checks, margins: Margins { slack } }) catch _ {
    return none
  }

  (placed.bounds, Set.of(placed.notes.map(note => "{note.source}: {note.message}")))
}

test "the order of the checks makes no difference" {
  stamps: [List<Stamp>; 3] = [[0, 20], [0, 30, 0, 20], [0, 10, 0, 30, 15, 35]]
  (log, slack) = (log_of(stamps[each(0..3)]), each(0, 4))
  seen = List.filled_by(60, n => (14 + 9 * (n / 6), 11 + 7 * (n % 6)))
  for at, one in seen {
    for other in seen[..at] {
      checks = sightings([one, other]).checks
      expect outcome_of(log, checks, slack) == outcome_of(log, checks.reversed(), slack)
    }
  }
}

test "a clock that no piece can have shown is refused" {
  expect place(log_of([0, 30]), logger, sightings([
    each((50, 51), (11, 20), (50, -1)),
  ])) fails :evidence(:check(2))
  expect place(log_of([real, real + 90]), logger, sightings([(50, real + 20)])) fails :evidence(
    :check(2)
  )
}
