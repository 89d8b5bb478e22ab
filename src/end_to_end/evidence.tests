// How the checks and the outages move the pieces, or refuse the run.
import server/scenarios { CommandResult }
import ./cases { Case, refusal, usual }

// How a run ends if this line of evidence leaves no placement.
fn contradiction(line: Str) -> CommandResult {
  refusal(
    "{line} can't be squared with the log and the other evidence: "
      + "look for a mistake, or raise --slack or --tolerance"
  )
}

test "evidence settles whether the warm hour was in the period" with scenarios {
  morning = "--to '2026-03-02 12:00'"
  expect usual.run(morning).stdout.contains("at least 0 min, at most 180 min")

  with_outage = Case { ..usual, outages: ["2026-03-02 12:30,2026-03-02 13:30"] }
  expect with_outage.run(morning).stdout.contains("at least 50 min, at most 180 min")

  checked = Case { ..usual, checks: ["2026-03-02 10:45,9,2000-01-01 00:45"] }.run(morning).stdout
  expect checked.contains("at least 60 min, at most 150 min")
  expect checked.ends_with("Notes\nchecks line 2: 9 C at 2026-03-02 10:45 is out of range\n")
}

test "a piece that fits on either side of an outage shows both" with scenarios {
  case = Case { ..usual, outages: ["2026-03-02 11:00,2026-03-02 12:00"] }
  lines = case.run("--slack 0s").stdout.lines().map(line => copy line.trim())
  expect lines[5].ends_with("2026-03-02 09:00 to 2026-03-02 09:30")
  expect lines[6] == "or  2026-03-02 12:00 to 2026-03-02 12:30"
}

test "a check that found the clock right moves a reset piece, or refuses the run" with scenarios {
  readings = """
    time,temperature
    2000-01-01 00:00,5
    2000-01-01 00:30,5
    2000-01-01 01:00,5
    2000-01-01 01:30,5
    2000-01-01 02:00,5
    """
  expected = """
    Period reviewed: 2026-03-02 06:00 to 2026-03-02 10:30
    Safe range: 2 to 8 C

    Piece  Log lines  Clock    Lasts  Really began
    1      2-6        reset  120 min  2026-03-02 06:00 to 2026-03-02 07:10

    Earliest start    Latest start                  Lasts  State     Basis
    2026-03-02 06:00  2026-03-02 06:00    0 min to 70 min  UNKNOWN   nothing logged
    2026-03-02 06:00  2026-03-02 07:10            120 min  in range  piece 1, 5 C
    2026-03-02 08:00  2026-03-02 09:10  80 min to 150 min  UNKNOWN   nothing logged

    In range      120 min
    Out of range    0 min
    Unknown       150 min
    Period        270 min

    Time outside the range: at least 0 min, at most 150 min

    """
  case = Case {
    log: readings,
    started: "2026-03-02 06:00",
    downloaded: "2026-03-02 10:30",
    interval: "30m",
    checks: ["2026-03-02 09:00,,2026-03-02 09:00"],
  }

  expect case.run() == CommandResult { stdout: expected }

  no_room = Case {
    ..case,
    downloaded: "2026-03-02 08:00",
    checks: ["2026-03-02 07:00,,2026-03-02 07:00"],
  }

  expect no_room.run() == contradiction("checks line 2")
}

// The first piece really began at 08:00, missed its 01:00 reading, and lost power at 09:20.
test "a check after a missed reading doesn't pin the next piece" with scenarios {
  missed = """
    time,temperature
    2000-01-01 00:00,5
    2000-01-01 00:30,5
    2000-01-01 00:00,5
    2000-01-01 00:30,5
    2000-01-01 01:00,5
    2000-01-01 01:30,5
    """
  case = Case {
    log: missed,
    started: "2026-03-02 06:00",
    downloaded: "2026-03-02 17:00",
    interval: "30m",
    checks: ["2026-03-02 09:10,,2000-01-01 01:10"],
  }

  printed = case.run().stdout
  expect printed.contains("reset  90 min  2026-03-02 06:30 to 2026-03-02 15:30\n")
  expect printed.ends_with("Notes\nchecks line 2: clock not used: it fits more than one piece\n")

  // The second piece really began at 11:00, so only half an hour is known to have been cold.
  expect case.run("--to '2026-03-02 10:00'").stdout.contains("at least 0 min, at most 240 min")
}

// The power came back at 07:54, failed again at 08:03 before a reading was due, and stayed off
// until 12:00.
test "a check of a clock from before the log doesn't pin the first piece" with scenarios {
  case = Case {
    ..usual,
    log: "time,temperature\n2000-01-01 00:00,5\n2000-01-01 00:05,5\n",
    interval: "5m",
    checks: ["2026-03-02 08:02,,2000-01-01 00:08"],
  }

  printed = case.run("--to '2026-03-02 10:00'").stdout
  expect printed.contains("reset  5 min  2026-03-02 08:00 to 2026-03-02 13:55\n")
  expect printed.contains("at least 0 min, at most 120 min")
}

// The staff note the clock and then set it as they begin the log, or unplug the logger at its end.
test "a check at either end of the log may have seen a clock outside it" with scenarios {
  check = each("2026-03-02 08:00,,2000-01-09 03:00", "2026-03-02 14:00,,2000-01-01 00:04")
  log = "time,temperature\n2026-03-02 08:00,5\n2026-03-02 14:00,5\n"
  outcome = Case { ..usual, log, interval: "1m", checks: [check] }.run()
  expect outcome.exit_code == 0 and outcome.stdout.contains("checks line 2: clock not used")
}

test "a check with a two-digit year is refused, and not silently ignored" with scenarios {
  expect Case { ..usual, checks: ["02-03-26 12:00,15,"] }.run()
    == refusal("checks.csv: line 2: expected a time that exists, such as 2026-03-01 08:30")
}

test "contradictions get no report" with scenarios {
  expect Case { ..usual, downloaded: "2026-03-02 10:00" }.run()
    == refusal("the log's pieces don't fit in order between --started and --downloaded")
  expect Case { ..usual, outages: ["2026-03-02 09:00,2026-03-02 13:00"] }.run()
    == contradiction("outages line 2")

  checked = Case { ..usual, checks: ["2026-03-02 10:45,,2000-01-01 05:00"] }
  wrong_factory = checked.run("--factory 1970-01-01")
  expect wrong_factory.exit_code == 2 and wrong_factory.stderr.contains("log line 5 was rejected")
}

test "a written temperature only moves a piece if it's off by more than --tolerance"
    with scenarios {
  readings = """
    time,temperature
    2000-01-01 00:00,5
    2000-01-01 00:30,5
    2000-01-01 01:00,5
    2000-01-01 01:30,5
    2000-01-01 02:00,5
    """
  expected = """
    Period reviewed: 2026-03-02 06:00 to 2026-03-02 10:00
    Safe range: 2 to 8 C

    Piece  Log lines  Clock    Lasts  Really began
    1      2-6        reset  120 min  2026-03-02 07:20 to 2026-03-02 08:00

    Earliest start    Latest start                  Lasts  State     Basis
    2026-03-02 06:00  2026-03-02 06:00  80 min to 120 min  UNKNOWN   nothing logged
    2026-03-02 07:20  2026-03-02 08:00            120 min  in range  piece 1, 5 C
    2026-03-02 09:20  2026-03-02 10:00    0 min to 40 min  UNKNOWN   nothing logged

    In range      120 min
    Out of range    0 min
    Unknown       120 min
    Period        240 min

    Time outside the range: at least 0 min, at most 120 min

    """
  case = Case {
    log: readings,
    started: "2026-03-02 06:00",
    downloaded: "2026-03-02 10:00",
    interval: "30m",
    checks: ["2026-03-02 07:30,6.5,", "2026-03-02 08:45,6,"],
  }

  expect case.run("--tolerance 1") == CommandResult { stdout: expected }
}

test "evidence that disagrees with a set clock, or can't be used, gets a note" with scenarios {
  readings = """
    time,temperature
    2026-03-02 06:00,5
    2026-03-02 06:30,5
    2026-03-02 07:00,5
    2000-01-01 00:00,5
    2000-01-01 00:30,5
    2000-01-01 01:00,5
    2000-01-01 00:00,5
    2000-01-01 00:30,5
    2000-01-01 01:00,5
    """
  expected = """
    Period reviewed: 2026-03-02 06:00 to 2026-03-02 18:00
    Safe range: 2 to 8 C

    Piece  Log lines  Clock   Lasts  Really began
    1      2-4        set    60 min  2026-03-02 06:00
    2      5-7        reset  60 min  2026-03-02 07:00 to 2026-03-02 16:00
    3      8-10       reset  60 min  2026-03-02 08:00 to 2026-03-02 17:00

    Earliest start    Latest start                 Lasts  State     Basis
    2026-03-02 06:00  2026-03-02 06:00            60 min  in range  piece 1, 5 C
    2026-03-02 07:00  2026-03-02 07:00  0 min to 540 min  UNKNOWN   nothing logged
    2026-03-02 07:00  2026-03-02 16:00            60 min  in range  piece 2, 5 C
    2026-03-02 08:00  2026-03-02 17:00  0 min to 540 min  UNKNOWN   nothing logged
    2026-03-02 08:00  2026-03-02 17:00            60 min  in range  piece 3, 5 C
    2026-03-02 09:00  2026-03-02 18:00  0 min to 540 min  UNKNOWN   nothing logged

    In range      180 min
    Out of range    0 min
    Unknown       540 min
    Period        720 min

    Time outside the range: at least 0 min, at most 540 min

    Notes
    outages line 2: disagrees with piece 1, whose clock was set
    checks line 3: disagrees with piece 1, whose clock was set
    checks line 2: clock not used: it may have been reset or set before the log's first reading
    checks line 5: clock not used: the power may have failed again before any reading
    checks line 4: clock not used: it fits more than one piece
    checks line 6: clock not used: the log has no reading near it
    checks line 3: 12 C at 2026-03-02 06:30 is out of range

    """
  case = Case {
    log: readings,
    started: "2026-03-02 06:00",
    downloaded: "2026-03-02 18:00",
    interval: "30m",
    checks: [
      "2026-03-02 06:05,,2000-01-09 03:00",
      "2026-03-02 06:30,12,",
      "2026-03-02 12:00,,2000-01-01 00:45",
      "2026-03-02 13:00,,2000-01-01 00:20",
      "2026-03-02 17:30,,2000-01-01 09:00",
    ],
    outages: ["2026-03-02 06:15,2026-03-02 06:50"],
  }

  expect case.run() == CommandResult { stdout: expected }
}

test "if a wrong clock and a right one clash, the wrong one is named" with scenarios {
  readings = """
    time,temperature
    2000-01-01 00:00,5
    2000-01-01 00:30,5
    2000-01-01 01:00,5
    2000-01-01 01:30,5
    2000-01-01 02:00,5
    """
  case = Case {
    log: readings,
    started: "2026-03-02 06:00",
    downloaded: "2026-03-02 12:00",
    interval: "30m",
    checks: ["2026-03-02 09:00,,2000-01-01 01:00", "2026-03-02 09:05,,2026-03-02 09:05"],
  }

  expect case.run() == contradiction("checks line 2")
}
