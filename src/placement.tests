import ./checks { Check }
import ./outages { Outage }
import ./sample_pieces

const real = 1_000_000_000
const logger = Logger { factory: 0, started: real, downloaded: real + 100, interval: 10 }

fn log_of(stamps: [Stamp]) -> LogFile {
  LogFile { pieces: sample_pieces.from_stamps(stamps, logger) }
}

// Each piece's windows, in seconds since the log started.
fn starts_of(placement: Placement) -> List<List<(Int, Int)>> {
  placement.bounds.map(
    bound => bound.starts.all.map(window => (window.first - real, window.last - real))
  )
}

fn outage(line: Int, start: Int, end: Int) -> Outage {
  Outage { line, start: real + start, end: real + end }
}

test "order alone keeps a piece between its neighbors" {
  log = log_of([real, real + 10, 0, 20, 0, 30, real + 90])
  expect starts_of(place(log, logger, Evidence {}))
    == [[(0, 0)], [(10, 40)], [(30, 60)], [(90, 90)]]
}

test "a piece that fits on both sides of an outage keeps both" {
  outages: List<Outage> = [outage(2, 40, 60)]
  expect starts_of(place(log_of([0, 30]), logger, Evidence { outages })) == [[(0, 10), (60, 70)]]
  expect starts_of(place(log_of([0, 30]), logger, Evidence {
    outages,
    margins: Margins { slack: 5 },
  })) == [[(0, 15), (55, 70)]]

  expect starts_of(place(log_of([0, 30, 0, 30]), logger, Evidence { outages }))
    == [[(0, 10)], [(60, 70)]]
}

test "evidence that leaves no room is refused" {
  expect place(log_of([0, 60, 0, 41]), logger, Evidence {}) fails :no_room
  expect place(log_of([0, 60]), logger, Evidence {
    outages: [outage(2, 0, 5), outage(3, 50, 51)],
  }) fails :evidence(:outage(3))
}

test "an outage doesn't move a piece whose clock was set" {
  placement = place(log_of([real, real + 50]), logger, Evidence { outages: [outage(2, 20, 30)] })
  expect starts_of(placement) == [[(0, 0)]]
  expect placement.notes.map(note => note.source) == [:outage(2)]
}

test "a warm check can't fall among cold readings" {
  evidence = Evidence { checks: [Check { line: 2, time: real + 30, celsius: 12 }] }
  expect starts_of(place(log_of([0, 10, 20]), logger, evidence)) == [[(0, 10), (30, 80)]]
  expect place(log_of(List.filled_by(9, n => Stamp(10 * n))), logger, evidence) fails :evidence(
    :check(2)
  )
}

// Checks of the clock, as (seconds since the log started, what it showed), from line 2 on.
fn clock_checks(seen: [(Int, Int)], slack: Size = 0) -> Evidence {
  Evidence {
    checks: List.filled_by(seen.size, at => Check {
      line: at + 2,
      time: real + seen[at].0,
      clock: Stamp(seen[at].1),
    }),
    margins: Margins { slack },
  }
}

test "a clock that's right, to within the slack, keeps a reset piece to either side" {
  expect starts_of(place(log_of([0, 30]), logger, clock_checks([(50, real + 50)])))
    == [[(0, 20), (50, 70)]]

  nearly_right = clock_checks([(50, real + each(48, 50, 52))], slack: 2)
  expect starts_of(place(log_of([0, 30]), logger, nearly_right)) == [[(0, 22), (48, 70)]]
  expect starts_of(place(log_of([0, 52]), logger, nearly_right)) == [[(0, 0), (48, 48)]]
  expect place(log_of([0, 53]), logger, nearly_right) fails :evidence(:check(2))
}

test "a clock that's right agrees with a set clock's piece, and gets no note" {
  placed = place(log_of([real, real + 60, 0, 30]), logger, clock_checks([(50, real + 50)]))
  expect starts_of(placed) == [[(0, 0)], [(60, 70)]] and placed.notes.is_empty()
}
