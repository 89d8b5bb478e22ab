// The report, and the readings that --readings prints in its place.
import server/scenarios { CommandResult }
import ./cases { Case, usual, with_rejected }

test "the whole report" with scenarios {
  expected = """
    Period reviewed: 2026-03-02 08:00 to 2026-03-02 14:00
    Safe range: 2 to 8 C

    Piece  Log lines  Clock   Lasts  Really began
    1      2-4        set    60 min  2026-03-02 08:00
    2      5-8        reset  90 min  2026-03-02 09:00 to 2026-03-02 12:30

    Earliest start    Latest start                 Lasts  State         Basis
    2026-03-02 08:00  2026-03-02 08:00            60 min  in range      piece 1, 4 to 5 C
    2026-03-02 09:00  2026-03-02 09:00  0 min to 210 min  UNKNOWN       nothing logged
    2026-03-02 09:00  2026-03-02 12:30            60 min  OUT OF RANGE  piece 2, 9 to 11 C
    2026-03-02 10:00  2026-03-02 13:30            30 min  in range      piece 2, 5 to 6 C
    2026-03-02 10:30  2026-03-02 14:00  0 min to 210 min  UNKNOWN       nothing logged

    In range       90 min
    Out of range   60 min
    Unknown       210 min
    Period        360 min

    Time outside the range: at least 60 min, at most 270 min

    """
  expect usual.run() == CommandResult { stdout: expected }
}

test "a log with no readings leaves the whole period unknown" with scenarios {
  printed = Case { ..usual, log: "time,temperature\n" }.run().stdout
  expect printed.contains("2026-03-02 08:00  360 min  UNKNOWN  nothing logged")
  expect printed.contains("at least 0 min, at most 360 min")
}

test "the timeline leaves out what can't touch the period, and marks what may leave it"
    with scenarios {
  printed = usual.run("--from '2026-03-02 10:00'").stdout
  expect not printed.contains("piece 1,")
  expect printed.contains("piece 2, 9 to 11 C (may reach outside the period)\n")
  expect printed.contains("piece 2, 5 to 6 C\n")
}

test "the repaired readings keep their order and spacing" with scenarios {
  expected = """
    line,piece,logger_clock,earliest,latest,temperature
    2,1,2026-03-02 08:00,2026-03-02 08:00,2026-03-02 08:00,4
    3,1,2026-03-02 08:30,2026-03-02 08:30,2026-03-02 08:30,5
    4,1,2026-03-02 09:00,2026-03-02 09:00,2026-03-02 09:00,5
    5,2,2000-01-01 00:00,2026-03-02 09:00,2026-03-02 12:30,11
    6,2,2000-01-01 00:30,2026-03-02 09:30,2026-03-02 13:00,9
    7,2,2000-01-01 01:00,2026-03-02 10:00,2026-03-02 13:30,6
    8,2,2000-01-01 01:30,2026-03-02 10:30,2026-03-02 14:00,5

    """
  expect usual.run("--readings") == CommandResult { stdout: expected }
}

test "the repaired readings follow an outage, and leave the probe's error code empty"
    with scenarios {
  readings = """
    time,temperature
    2026-03-02 06:00,4.50
    2026-03-02 06:30,5
    2000-01-01 00:00,11.25
    2000-01-01 00:30,9
    2000-01-01 01:00,6
    2000-01-01 01:30,-127
    2000-01-01 02:00,5
    """
  expected = """
    line,piece,logger_clock,earliest,latest,temperature
    2,1,2026-03-02 06:00,2026-03-02 06:00,2026-03-02 06:00,4.5
    3,1,2026-03-02 06:30,2026-03-02 06:30,2026-03-02 06:30,5
    4,2,2000-01-01 00:00,2026-03-02 08:50,2026-03-02 10:00,11.25
    5,2,2000-01-01 00:30,2026-03-02 09:20,2026-03-02 10:30,9
    6,2,2000-01-01 01:00,2026-03-02 09:50,2026-03-02 11:00,6
    7,2,2000-01-01 01:30,2026-03-02 10:20,2026-03-02 11:30,
    8,2,2000-01-01 02:00,2026-03-02 10:50,2026-03-02 12:00,5

    """
  case = Case {
    log: readings,
    started: "2026-03-02 06:00",
    downloaded: "2026-03-02 12:00",
    interval: "30m",
    outages: ["2026-03-02 06:45,2026-03-02 09:00"],
  }

  expect case.run("--readings") == with_rejected("1 line", expected)
}
