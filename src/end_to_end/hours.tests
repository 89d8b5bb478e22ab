// The report with --hours.
import server/scenarios { CommandResult }
import ../stamps
import ./cases { Case, usual, with_rejected }

test "the whole report in hours, with and without its alarms" with scenarios {
  readings = """
    time,temperature
    2026-03-02 06:00,4.5
    2026-03-02 06:30,5
    2026-03-02 07:00,5.1
    2026-03-02 07:30,5
    2000-01-01 00:00,11.2
    2000-01-01 00:30,9.4
    2000-01-01 01:00,7
    2000-01-01 01:30,5
    2000-01-01 02:00,5
    """
  expected = """
    Period reviewed: 2026-03-02 06:00 to 2026-03-02 14:00
    Safe range: 2 to 8 C

    Piece  Log lines  Clock  Lasts  Really began
    1      2-5        set    1.5 h  2026-03-02 06:00
    2      6-10       reset  2.0 h  2026-03-02 10:48 to 2026-03-02 11:12

    Earliest start    Latest start               Lasts  State         Basis
    2026-03-02 06:00  2026-03-02 06:00           1.5 h  in range      piece 1, 4.5 to 5.1 C
    2026-03-02 07:30  2026-03-02 07:30  3.3 h to 3.7 h  UNKNOWN       nothing logged
    2026-03-02 10:48  2026-03-02 11:12           1.0 h  OUT OF RANGE  piece 2, 9.4 to 11.2 C
    2026-03-02 11:48  2026-03-02 12:12           1.0 h  in range      piece 2, 5 to 7 C
    2026-03-02 12:48  2026-03-02 13:12  0.8 h to 1.2 h  UNKNOWN       nothing logged

    In range      2.5 h
    Out of range  1.0 h
    Unknown       4.5 h
    Period        8.0 h

    Time outside the range: at least 1.0 h, at most 5.5 h

    """
  alarms = """
    Heat alarm (above 8 C for 10.0 h): ruled out
    Earliest start    Latest end                 Lasts  Verdict    Seen
    2026-03-02 07:30  2026-03-02 12:12  1.0 h to 4.7 h  ruled out  11.2 C

    Freeze alarm (-0.5 C or below for 1.0 h): UNKNOWN
    Earliest start    Latest end                 Lasts  Verdict  Seen
    2026-03-02 07:30  2026-03-02 11:12  0.0 h to 3.7 h  UNKNOWN  nothing
    2026-03-02 12:48  2026-03-02 14:00  0.0 h to 1.2 h  UNKNOWN  nothing

    """
  case = Case {
    log: readings,
    started: "2026-03-02 06:00",
    downloaded: "2026-03-02 14:00",
    interval: "30m",
    checks: ["2026-03-02 12:00,,2000-01-01 01:00"],
  }

  options = "--slack 12m --hours"
  expect case.run(options) == CommandResult { stdout: expected }
  expect case.run("{options} --alarms") == CommandResult { stdout: "{expected}\n{alarms}" }
}

// Returns the four totals and the time outside the range, for readings taken every minute.
fn totals_in_hours(cold: Int, warm: Int, unknown: Int) -> List<Text> {
  started = "2026-03-02 08:00"
  start = stamps.read_stamp(started)
  var log = "time,temperature\n"
  for minute in 0..=cold + warm {
    log.add("{stamps.show(start + 60 * minute)},{if minute < cold { 5 } else { 9 }}\n")
  }

  downloaded = stamps.show(start + 60 * (cold + warm + unknown))
  printed = Case { log, started, downloaded, interval: "1m" }.run("--hours").stdout
  printed.lines().last_items(6).flat_map(line => {
    line.words().filter(word => word.contains(".")).map(word => copy word)
  })
}

test "totals in hours add up, and claim no more than was read" with scenarios {
  // In range, out of range, unknown, period, at least and at most.
  ((cold, warm, unknown), expected) = each(
    ((58, 0, 2), "0.9 0.0 0.1 1.0 0.0 0.1"),  // The nearest tenths would hide the unknown time,
    ((60, 0, 2), "1.0 0.0 0.1 1.1 0.0 0.1"),
    ((50, 10, 0), "0.8 0.1 0.1 1.0 0.1 0.2"),   // raise the least,
    ((58, 2, 0), "0.9 0.0 0.1 1.0 0.0 0.1"),    // lower the greatest
    ((20, 20, 20), "0.3 0.3 0.4 1.0 0.3 0.7"),  // and not add up.
    ((100, 0, 0), "1.6 0.0 0.0 1.6 0.0 0.0"),
    ((0, 0, 1), "0.0 0.0 0.1 0.1 0.0 0.1"),
    ((0, 0, 0), "0.0 0.0 0.0 0.0 0.0 0.0"),
  )
  expect totals_in_hours(cold, warm, unknown).join(" ") == expected
}

test "rows and spells in hours are rounded, and verdicts aren't" with scenarios {
  readings = """
    time,temperature
    2026-03-02 08:00,5
    2026-03-02 08:10,-1
    2026-03-02 08:20,5
    2026-03-02 08:30,9
    2026-03-02 08:40,9
    """
  expected = """
    Period reviewed: 2026-03-02 08:00 to 2026-03-02 09:00
    Safe range: 2 to 8 C

    Piece  Log lines  Clock  Lasts  Really began
    1      2-6        set    0.7 h  2026-03-02 08:00

    Earliest start    Latest start      Lasts  State         Basis
    2026-03-02 08:00  2026-03-02 08:00  0.1 h  in range      piece 1, 5 C
    2026-03-02 08:10  2026-03-02 08:10  0.2 h  OUT OF RANGE  piece 1, -1 C
    2026-03-02 08:20  2026-03-02 08:20  0.1 h  in range      piece 1, 5 C
    2026-03-02 08:30  2026-03-02 08:30  0.2 h  OUT OF RANGE  piece 1, 9 C
    2026-03-02 08:40  2026-03-02 08:40  0.3 h  UNKNOWN       nothing logged

    In range      0.3 h
    Out of range  0.3 h
    Unknown       0.4 h
    Period        1.0 h

    Time outside the range: at least 0.3 h, at most 0.7 h

    Heat alarm (above 8 C for 0.2 h): CERTAIN
    Earliest start    Latest end                Lasts  Verdict  Seen
    2026-03-02 08:30  2026-03-02 09:00  0.1 h or more  CERTAIN  9 C

    Freeze alarm (-0.5 C or below for 0.2 h): UNKNOWN
    Earliest start    Latest end                 Lasts  Verdict    Seen
    2026-03-02 08:10  2026-03-02 08:20           0.2 h  ruled out  -1 C
    2026-03-02 08:40  2026-03-02 09:00  0.0 h to 0.4 h  UNKNOWN    nothing

    """
  case = Case {
    log: readings,
    started: "2026-03-02 08:00",
    downloaded: "2026-03-02 09:00",
    interval: "10m",
  }

  expect case.run("--alarms --heat-for 10m --freeze-for 11m --hours")
    == CommandResult { stdout: expected }
}

test "an alarm's length is given in minutes, and reported in hours" with scenarios {
  readings = """
    time,temperature
    2026-03-02 06:00,3
    2026-03-02 06:06,1
    2026-03-02 06:12,-0.5
    2026-03-02 06:18,-1.5
    2026-03-02 06:24,-2
    2026-03-02 06:30,-2
    """
  expected = """
    Period reviewed: 2026-03-02 06:00 to 2026-03-02 06:30
    Safe range: 2 to 8 C

    Piece  Log lines  Clock  Lasts  Really began
    1      2-7        set    0.5 h  2026-03-02 06:00

    Earliest start    Latest start      Lasts  State         Basis
    2026-03-02 06:00  2026-03-02 06:00  0.1 h  in range      piece 1, 3 C
    2026-03-02 06:06  2026-03-02 06:06  0.4 h  OUT OF RANGE  piece 1, -2 to 1 C

    In range      0.1 h
    Out of range  0.4 h
    Unknown       0.0 h
    Period        0.5 h

    Time outside the range: at least 0.4 h, at most 0.4 h

    Heat alarm (above 8 C for 1.5 h): ruled out

    Freeze alarm (-0.5 C or below for 0.3 h): CERTAIN
    Earliest start    Latest end                Lasts  Verdict  Seen
    2026-03-02 06:12  2026-03-02 06:30  0.3 h or more  CERTAIN  -2 C

    """
  case = Case {
    log: readings,
    started: "2026-03-02 06:00",
    downloaded: "2026-03-02 06:30",
    interval: "6m",
  }

  expect case.run("--alarms --freeze-for 18m --heat-for 90m --hours")
    == CommandResult { stdout: expected }
}

test "ninety days in hours have no thousands separator" with scenarios {
  readings = """
    time,temperature
    2026-03-01 08:00,5
    2026-03-02 08:00,9
    2026-03-03 08:00,4
    2026-03-04 08:00,4
    """
  expected = """
    Period reviewed: 2026-01-01 00:00 to 2026-04-01 00:00
    Safe range: 2 to 8 C

    Piece  Log lines  Clock   Lasts  Really began
    1      2-5        set    72.0 h  2026-03-01 08:00

    Earliest start    Latest start         Lasts  State         Basis
    2026-01-01 00:00  2026-01-01 00:00  1424.0 h  UNKNOWN       nothing logged
    2026-03-01 08:00  2026-03-01 08:00    24.0 h  in range      piece 1, 5 C
    2026-03-02 08:00  2026-03-02 08:00    24.0 h  OUT OF RANGE  piece 1, 9 C
    2026-03-03 08:00  2026-03-03 08:00    24.0 h  in range      piece 1, 4 C
    2026-03-04 08:00  2026-03-04 08:00   664.0 h  UNKNOWN       nothing logged

    In range        48.0 h
    Out of range    24.0 h
    Unknown       2088.0 h
    Period        2160.0 h

    Time outside the range: at least 24.0 h, at most 2112.0 h

    """
  case = Case {
    log: readings,
    started: "2026-03-01 08:00",
    downloaded: "2026-03-04 08:00",
    interval: "24h",
  }

  expect case.run("--from '2026-01-01 00:00' --to '2026-04-01 00:00' --hours")
    == CommandResult { stdout: expected }
}

test "hours leave the rejected lines, the notes and the exit code alone" with scenarios {
  readings = """
    time,temperature
    2026-03-02 06:00,5
    2026-03-02 07:00,5
    2026-02-30 08:00,5
    2026-03-02 09:00,6
    2026-03-02 10:00,6
    """
  expected = """
    Period reviewed: 2026-03-02 06:00 to 2026-03-02 10:00
    Safe range: 2 to 8 C

    Piece  Log lines  Clock  Lasts  Really began
    1      2-6        set    4.0 h  2026-03-02 06:00

    Earliest start    Latest start      Lasts  State     Basis
    2026-03-02 06:00  2026-03-02 06:00  1.0 h  in range  piece 1, 5 C
    2026-03-02 07:00  2026-03-02 07:00  2.0 h  UNKNOWN   piece 1, no reading
    2026-03-02 09:00  2026-03-02 09:00  1.0 h  in range  piece 1, 6 C

    In range      2.0 h
    Out of range  0.0 h
    Unknown       2.0 h
    Period        4.0 h

    Time outside the range: at least 0.0 h, at most 2.0 h

    Rejected
    log line 4: the stamp is impossible, or not in the log's format

    Notes
    checks line 2: 9 C at 2026-03-02 08:00 is out of range

    """
  case = Case {
    log: readings,
    started: "2026-03-02 06:00",
    downloaded: "2026-03-02 10:00",
    interval: "1h",
    checks: ["2026-03-02 08:00,9,"],
  }

  expect case.run("--hours") == with_rejected("1 line", expected)
}

test "a piece on either side of an outage, in hours" with scenarios {
  readings = """
    time,temperature
    2000-01-01 00:00,5
    2000-01-01 00:30,5
    2000-01-01 01:00,5
    """
  expected = """
    Period reviewed: 2026-03-02 06:00 to 2026-03-02 12:00
    Safe range: 2 to 8 C

    Piece  Log lines  Clock  Lasts  Really began
    1      2-4        reset  1.0 h  2026-03-02 06:00 to 2026-03-02 07:00
                                or  2026-03-02 09:00 to 2026-03-02 11:00

    Earliest start    Latest start               Lasts  State     Basis
    2026-03-02 06:00  2026-03-02 06:00  0.0 h to 5.0 h  UNKNOWN   nothing logged
    2026-03-02 06:00  2026-03-02 11:00           1.0 h  in range  piece 1, 5 C
    2026-03-02 07:00  2026-03-02 12:00  0.0 h to 5.0 h  UNKNOWN   nothing logged

    In range      1.0 h
    Out of range  0.0 h
    Unknown       5.0 h
    Period        6.0 h

    Time outside the range: at least 0.0 h, at most 5.0 h

    """
  case = Case {
    log: readings,
    started: "2026-03-02 06:00",
    downloaded: "2026-03-02 12:00",
    interval: "30m",
    outages: ["2026-03-02 08:00,2026-03-02 09:00"],
  }

  expect case.run("--slack 0s --hours") == CommandResult { stdout: expected }
}
