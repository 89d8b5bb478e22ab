// Lines of the log that are torn or can't be true.
import server/scenarios
import ./cases { Case, refusal, usual, with_rejected }

test "a rejected line is listed, and the exit code is 1" with scenarios {
  outcome = Case { ..usual, log: usual.log.replace("03-02 08:30", "02-30 08:30") }.run()
  expect outcome.exit_code == 1 and outcome.stderr == "fridge-log: rejected 1 line of the log\n"
  expect outcome.stdout.contains("at least 60 min, at most 330 min")
  expect outcome.stdout.contains("60 min  UNKNOWN       piece 1, no reading")
  expect outcome.stdout.contains("Rejected\nlog line 3: the stamp is impossible")
}

test "the time of a rejected line isn't covered by the reading before it" with scenarios {
  log = "time,temperature\n2026-03-02 08:00,5\n2026-03-02 08:61,15\n2026-03-02 08:30,5"
  expect Case { ..usual, log }.run().stdout.contains("at least 0 min, at most 360 min")
}

test "a reading with no temperature keeps its place among the repaired readings" with scenarios {
  outcome = Case { ..usual, log: usual.log.replace("00:30,9", "00:30,ERR") }.run("--readings")
  expect outcome.exit_code == 1
  expect outcome.stdout.lines()[5] == "6,3,2000-01-01 00:30,2026-03-02 09:00,2026-03-02 13:30,"

  // This one is too late to be next to a reset, so it stays in its piece.
  late = Case { ..usual, log: usual.log.replace("01:30,5", "01:30,ERR") }.run("--readings")
  expect late.stdout.lines()[7] == "8,2,2000-01-01 01:30,2026-03-02 10:30,2026-03-02 14:00,"
}

// A cut of nine hours tore line 3. The logger was then slow to start, and missed a reading.
test "a line that's torn after its comma doesn't hide a reset" with scenarios {
  readings = """
    time,temperature
    2000-01-01 00:00,5
    2000-01-01 00:30,
    2000-01-01 00:50,15
    2000-01-01 01:20,14
    2000-01-01 01:50,6
    2000-01-01 02:20,5
    """
  expected = """
    Period reviewed: 2026-03-02 04:15 to 2026-03-02 16:00
    Safe range: 2 to 8 C

    Piece  Log lines  Clock   Lasts  Really began
    1      2-2        reset   0 min  2026-03-02 04:15 to 2026-03-02 14:30
    2      3-3        reset   0 min  2026-03-02 04:15 to 2026-03-02 14:30
    3      4-7        reset  90 min  2026-03-02 04:15 to 2026-03-02 14:30

    Earliest start    Latest start                 Lasts  State         Basis
    2026-03-02 04:15  2026-03-02 04:15  0 min to 615 min  UNKNOWN       nothing logged
    2026-03-02 04:15  2026-03-02 14:30             0 min  in range      piece 1, 5 C
    2026-03-02 04:15  2026-03-02 14:30  0 min to 615 min  UNKNOWN       nothing logged
    2026-03-02 04:15  2026-03-02 14:30             0 min  UNKNOWN       piece 2, no reading
    2026-03-02 04:15  2026-03-02 14:30  0 min to 615 min  UNKNOWN       nothing logged
    2026-03-02 04:15  2026-03-02 14:30            60 min  OUT OF RANGE  piece 3, 14 to 15 C
    2026-03-02 05:15  2026-03-02 15:30            30 min  in range      piece 3, 5 to 6 C
    2026-03-02 05:45  2026-03-02 16:00  0 min to 615 min  UNKNOWN       nothing logged

    In range       30 min
    Out of range   60 min
    Unknown       615 min
    Period        705 min

    Time outside the range: at least 60 min, at most 675 min

    Heat alarm (above 8 C for 600 min): POSSIBLE
    Earliest start    Latest end                   Lasts  Verdict   Seen
    2026-03-02 04:15  2026-03-02 15:30    60 min or more  POSSIBLE  15 C
    2026-03-02 05:45  2026-03-02 16:00  0 min to 615 min  UNKNOWN   nothing

    Freeze alarm (-0.5 C or below for 60 min): UNKNOWN
    Earliest start    Latest end                   Lasts  Verdict  Seen
    2026-03-02 04:15  2026-03-02 14:30  0 min to 615 min  UNKNOWN  nothing
    2026-03-02 05:45  2026-03-02 16:00  0 min to 615 min  UNKNOWN  nothing

    Rejected
    log line 3: the temperature can't be read

    """
  case = Case {
    log: readings,
    started: "2026-03-02 04:15",
    downloaded: "2026-03-02 16:00",
    interval: "30m",
  }

  expect case.run("--alarms") == with_rejected("1 line", expected)
}

test "a torn stamp shows a reset, even if the logger took a whole interval to start"
    with scenarios {
  readings = """
    time,temperature
    2000-01-01 00:30,5
    2000-01-01 01:00,5
    2000-01-01 00:3
    2000-01-01 01:30,5
    2000-01-01 02:00,5
    """
  expected = """
    Period reviewed: 2026-03-02 06:00 to 2026-03-02 17:00
    Safe range: 2 to 8 C

    Piece  Log lines  Clock   Lasts  Really began
    1      2-3        reset  30 min  2026-03-02 06:00 to 2026-03-02 16:00
    2      5-6        reset  30 min  2026-03-02 06:30 to 2026-03-02 16:30

    Earliest start    Latest start                 Lasts  State     Basis
    2026-03-02 06:00  2026-03-02 06:00  0 min to 600 min  UNKNOWN   nothing logged
    2026-03-02 06:00  2026-03-02 16:00            30 min  in range  piece 1, 5 C
    2026-03-02 06:30  2026-03-02 16:30  0 min to 600 min  UNKNOWN   nothing logged
    2026-03-02 06:30  2026-03-02 16:30            30 min  in range  piece 2, 5 C
    2026-03-02 07:00  2026-03-02 17:00  0 min to 600 min  UNKNOWN   nothing logged

    In range       60 min
    Out of range    0 min
    Unknown       600 min
    Period        660 min

    Time outside the range: at least 0 min, at most 600 min

    Rejected
    log line 4: a row has a different number of cells than the header

    """
  case = Case {
    log: readings,
    started: "2026-03-02 06:00",
    downloaded: "2026-03-02 17:00",
    interval: "30m",
  }

  expect case.run() == with_rejected("1 line", expected)
}

test "a rejected temperature that's too late for a new clock leaves its piece whole"
    with scenarios {
  readings = """
    time,temperature
    2000-01-01 00:00,5
    2000-01-01 00:30,5
    2000-01-01 01:00,5
    2000-01-01 01:30,ERR
    2000-01-01 02:00,5
    2000-01-01 02:30,5
    """
  expected = """
    Period reviewed: 2026-03-02 06:00 to 2026-03-02 09:00
    Safe range: 2 to 8 C

    Piece  Log lines  Clock    Lasts  Really began
    1      2-7        reset  150 min  2026-03-02 06:00 to 2026-03-02 06:30

    Earliest start    Latest start                Lasts  State     Basis
    2026-03-02 06:00  2026-03-02 06:00  0 min to 30 min  UNKNOWN   nothing logged
    2026-03-02 06:00  2026-03-02 06:30           90 min  in range  piece 1, 5 C
    2026-03-02 07:30  2026-03-02 08:00           30 min  UNKNOWN   piece 1, no reading
    2026-03-02 08:00  2026-03-02 08:30           30 min  in range  piece 1, 5 C
    2026-03-02 08:30  2026-03-02 09:00  0 min to 30 min  UNKNOWN   nothing logged

    In range      120 min
    Out of range    0 min
    Unknown        60 min
    Period        180 min

    Time outside the range: at least 0 min, at most 60 min

    Rejected
    log line 5: the temperature can't be read

    """
  case = Case {
    log: readings,
    started: "2026-03-02 06:00",
    downloaded: "2026-03-02 09:00",
    interval: "30m",
  }

  expect case.run() == with_rejected("1 line", expected)
}

test "a loose wire's -127 doesn't break a spell of heat" with scenarios {
  readings = """
    time,temperature
    2026-03-02 04:00,5
    2026-03-02 05:00,15
    2026-03-02 06:00,15
    2026-03-02 07:00,15
    2026-03-02 08:00,15
    2026-03-02 09:00,15
    2026-03-02 10:00,-127
    2026-03-02 11:00,15
    2026-03-02 12:00,15
    2026-03-02 13:00,-127.00
    2026-03-02 14:00,15
    2026-03-02 15:00,15
    2026-03-02 16:00,5
    2026-03-02 17:00,5
    """
  expected = """
    Period reviewed: 2026-03-02 04:00 to 2026-03-02 17:00
    Safe range: 2 to 8 C

    Piece  Log lines  Clock    Lasts  Really began
    1      2-15       set    780 min  2026-03-02 04:00

    Earliest start    Latest start        Lasts  State         Basis
    2026-03-02 04:00  2026-03-02 04:00   60 min  in range      piece 1, 5 C
    2026-03-02 05:00  2026-03-02 05:00  300 min  OUT OF RANGE  piece 1, 15 C
    2026-03-02 10:00  2026-03-02 10:00   60 min  UNKNOWN       piece 1, no reading
    2026-03-02 11:00  2026-03-02 11:00  120 min  OUT OF RANGE  piece 1, 15 C
    2026-03-02 13:00  2026-03-02 13:00   60 min  UNKNOWN       piece 1, no reading
    2026-03-02 14:00  2026-03-02 14:00  120 min  OUT OF RANGE  piece 1, 15 C
    2026-03-02 16:00  2026-03-02 16:00   60 min  in range      piece 1, 5 C

    In range      120 min
    Out of range  540 min
    Unknown       120 min
    Period        780 min

    Time outside the range: at least 540 min, at most 660 min

    Heat alarm (above 8 C for 600 min): POSSIBLE
    Earliest start    Latest end                     Lasts  Verdict   Seen
    2026-03-02 05:00  2026-03-02 16:00  300 min to 660 min  POSSIBLE  15 C

    Freeze alarm (-0.5 C or below for 60 min): UNKNOWN
    Earliest start    Latest end                  Lasts  Verdict  Seen
    2026-03-02 10:00  2026-03-02 11:00  0 min to 60 min  UNKNOWN  nothing
    2026-03-02 13:00  2026-03-02 14:00  0 min to 60 min  UNKNOWN  nothing

    Rejected
    log line 8: the temperature can't be read
    log line 11: the temperature can't be read

    """
  case = Case {
    log: readings,
    started: "2026-03-02 04:00",
    downloaded: "2026-03-02 17:00",
    interval: "1h",
  }

  expect case.run("--alarms") == with_rejected("2 lines", expected)
}

test "a repeated stamp, or one that the clock can't have shown, is rejected" with scenarios {
  readings = """
    time,temperature
    2026-03-02 06:00,5
    2026-03-02 06:30,5
    2026-03-02 06:30,15
    2026-03-02 07:00,6
    2026-03-02 07:30,6
    2031-03-02 07:45,6
    2026-03-02 08:00,9
    2026-03-02 08:30,9
    """
  expected = """
    Period reviewed: 2026-03-02 06:00 to 2026-03-02 08:30
    Safe range: 2 to 8 C

    Piece  Log lines  Clock    Lasts  Really began
    1      2-9        set    150 min  2026-03-02 06:00

    Earliest start    Latest start       Lasts  State         Basis
    2026-03-02 06:00  2026-03-02 06:00  30 min  in range      piece 1, 5 C
    2026-03-02 06:30  2026-03-02 06:30  30 min  UNKNOWN       piece 1, no reading
    2026-03-02 07:00  2026-03-02 07:00  30 min  in range      piece 1, 6 C
    2026-03-02 07:30  2026-03-02 07:30  30 min  UNKNOWN       piece 1, no reading
    2026-03-02 08:00  2026-03-02 08:00  30 min  OUT OF RANGE  piece 1, 9 C

    In range       60 min
    Out of range   30 min
    Unknown        60 min
    Period        150 min

    Time outside the range: at least 30 min, at most 90 min

    Rejected
    log line 4: the stamp repeats the one before
    log line 7: the clock can't have shown this, given --factory, --started and --downloaded

    """
  case = Case {
    log: readings,
    started: "2026-03-02 06:00",
    downloaded: "2026-03-02 08:30",
    interval: "30m",
  }

  expect case.run() == with_rejected("2 lines", expected)
}

test "a step back that isn't a reset refuses the whole log" with scenarios {
  readings = """
    time,temperature
    2026-03-02 06:00,5
    2026-03-02 07:00,5
    2026-03-02 06:30,5
    2026-03-02 07:30,5
    """
  case = Case {
    log: readings,
    started: "2026-03-02 06:00",
    downloaded: "2026-03-02 08:00",
    interval: "30m",
  }

  expect case.run()
    == refusal("log.csv: line 4: the clock goes back, but not to its factory date (see --factory)")
}
