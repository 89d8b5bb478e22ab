// The sections that --alarms adds to the report.
import server/scenarios { CommandResult }
import ./cases { Case, usual }

// Returns what --alarms adds. The rest of the report, and the exit code, have to be as without it.
fn alarm_sections(case: Case, options: Str = "", alarm_options: Str = "") -> Text {
  plain = case.run(options)
  outcome = case.run("{options} --alarms {alarm_options}")
  sections = outcome.stdout.split_text("\n\n").map(section => "{section.trim_end()}\n")
  at = sections.find_where(section => section.starts_with("Time outside")) else panic("no report")
  rest = (sections[..at + 1] + sections[at + 3..]).join("\n")
  expect CommandResult { ..outcome, stdout: rest } == plain
  expect sections.join("\n") == outcome.stdout
  sections[at + 1..at + 3].join("\n")
}

test "a heat spell is certain, ruled out or possible by its unbroken run" with scenarios {
  readings = """
    time,temperature
    2026-03-02 00:00,5
    2026-03-02 02:00,8.1
    2026-03-02 04:00,9
    2026-03-02 06:00,12.5
    2026-03-02 08:00,10
    2026-03-02 10:00,9
    2026-03-02 12:00,8
    2026-03-02 14:00,9
    2026-03-02 16:00,9
    2026-03-02 18:00,9
    2026-03-02 20:00,9
    2026-03-02 22:00,1
    2026-03-03 00:00,9
    2026-03-03 02:00,9
    2026-03-03 06:00,11
    2026-03-03 08:00,9
    2026-03-03 10:00,9
    2026-03-03 12:00,5
    2026-03-03 14:00,5
    2026-03-03 16:00,5
    """
  expected = """
    Heat alarm (above 8 C for 600 min): CERTAIN
    Earliest start    Latest end                     Lasts  Verdict    Seen
    2026-03-02 02:00  2026-03-02 12:00             600 min  CERTAIN    12.5 C
    2026-03-02 14:00  2026-03-02 22:00             480 min  ruled out  9 C
    2026-03-03 00:00  2026-03-03 12:00  360 min to 720 min  POSSIBLE   11 C

    Freeze alarm (-0.5 C or below for 60 min): UNKNOWN
    Earliest start    Latest end                   Lasts  Verdict  Seen
    2026-03-03 04:00  2026-03-03 06:00  0 min to 120 min  UNKNOWN  nothing

    """
  case = Case {
    log: readings,
    started: "2026-03-02 00:00",
    downloaded: "2026-03-03 16:00",
    interval: "2h",
  }

  expect alarm_sections(case) == expected
}

test "the freeze limit includes -0.5, and heat ends a freeze spell" with scenarios {
  readings = """
    time,temperature
    2026-03-02 06:00,4
    2026-03-02 06:20,0.5
    2026-03-02 06:40,-0.4
    2026-03-02 07:00,-0.5
    2026-03-02 07:20,-2
    2026-03-02 07:40,-0.5
    2026-03-02 08:00,0
    2026-03-02 08:20,-1
    2026-03-02 08:40,-1
    2026-03-02 09:00,12
    2026-03-02 09:20,-3
    2026-03-02 09:40,ERR
    2026-03-02 10:00,-1
    2026-03-02 10:20,4
    2026-03-02 10:40,4
    """
  expected = """
    Heat alarm (above 8 C for 600 min): ruled out
    Earliest start    Latest end         Lasts  Verdict    Seen
    2026-03-02 09:00  2026-03-02 09:20  20 min  ruled out  12 C

    Freeze alarm (-0.5 C or below for 60 min): CERTAIN
    Earliest start    Latest end                   Lasts  Verdict    Seen
    2026-03-02 07:00  2026-03-02 08:00            60 min  CERTAIN    -2 C
    2026-03-02 08:20  2026-03-02 09:00            40 min  ruled out  -1 C
    2026-03-02 09:20  2026-03-02 10:20  20 min to 60 min  POSSIBLE   -3 C

    """
  case = Case {
    log: readings,
    started: "2026-03-02 06:00",
    downloaded: "2026-03-02 10:40",
    interval: "20m",
  }

  expect alarm_sections(case) == expected
}

test "a freezer's alarms, with seconds that aren't rounded" with scenarios {
  expected = """
    Heat alarm (above -15 C for 1 min 30 s): CERTAIN
    Earliest start    Latest end                     Lasts  Verdict  Seen
    2026-03-02 08:00  2026-03-02 14:00  1 min 30 s or more  CERTAIN  -14.9999 C

    Freeze alarm (-30 C or below for 420 min): ruled out

    """
  log = "time,temperature\n2026-03-02 08:00,-14.9999\n2026-03-02 08:01:30,-20\n"
  limits = "--heat-for 90s --freeze-at -30 --freeze-for 7h"
  expect alarm_sections(Case { ..usual, log }, "--low -25 --high -15", limits) == expected
}

test "a spell runs across resets, and a written temperature is seen in it" with scenarios {
  readings = """
    time,temperature
    2026-03-02 06:00,5
    2026-03-02 07:00,5
    2026-03-02 08:00,5
    2000-01-01 00:00,6
    2000-01-01 00:00,11
    2000-01-01 01:00,9
    2000-01-01 02:00,5
    2000-01-01 03:00,5
    2000-01-01 04:00,5
    2000-01-01 05:00,5
    2026-03-03 00:00,5
    2026-03-03 01:00,5
    2026-03-03 10:00,5
    2026-03-03 11:00,5
    2026-03-03 12:00,5
    """
  expected = """
    Heat alarm (above 8 C for 360 min): POSSIBLE
    Earliest start    Latest end                     Lasts  Verdict   Seen
    2026-03-02 08:00  2026-03-02 21:00  120 min to 780 min  POSSIBLE  14 C
    2026-03-02 14:50  2026-03-03 00:00    0 min to 550 min  UNKNOWN   nothing
    2026-03-03 02:00  2026-03-03 10:00    0 min to 480 min  UNKNOWN   nothing

    Freeze alarm (0 C or below for 480 min): UNKNOWN
    Earliest start    Latest end                   Lasts  Verdict  Seen
    2026-03-02 08:00  2026-03-02 19:00  0 min to 660 min  UNKNOWN  nothing
    2026-03-02 14:50  2026-03-03 00:00  0 min to 550 min  UNKNOWN  nothing
    2026-03-03 02:00  2026-03-03 10:00  0 min to 480 min  UNKNOWN  nothing

    """
  case = Case {
    log: readings,
    started: "2026-03-02 06:00",
    downloaded: "2026-03-03 12:00",
    interval: "1h",
    checks: ["2026-03-02 10:00,14,", "2026-03-02 13:00,5,"],
  }

  expect alarm_sections(case, alarm_options: "--heat-for 6h --freeze-at 0 --freeze-for 8h")
    == expected
}

test "the start of the period doesn't cut a spell" with scenarios {
  readings = """
    time,temperature
    2026-03-30 20:00,5
    2026-03-30 22:00,-2
    2026-03-31 00:00,-2
    2026-03-31 02:00,5
    2026-03-31 04:00,5
    2026-03-31 06:00,5
    2026-03-31 08:00,5
    2026-03-31 10:00,5
    2026-03-31 12:00,5
    2026-03-31 14:00,5
    2026-03-31 16:00,5
    2026-03-31 18:00,9
    2026-03-31 20:00,10
    2026-03-31 22:00,11
    2026-04-01 00:00,12
    2026-04-01 02:00,10
    2026-04-01 04:00,9
    2026-04-01 06:00,5
    2026-04-01 08:00,5
    2026-04-01 10:00,5
    2026-04-01 12:00,5
    """
  expected = """
    Heat alarm (above 8 C for 600 min): CERTAIN
    Earliest start    Latest end          Lasts  Verdict  Seen
    2026-03-31 18:00  2026-04-01 06:00  720 min  CERTAIN  12 C (may reach outside the period)

    Freeze alarm (-0.5 C or below for 60 min): ruled out

    """
  case = Case {
    log: readings,
    started: "2026-03-30 20:00",
    downloaded: "2026-04-01 12:00",
    interval: "2h",
  }

  expect alarm_sections(case, "--from '2026-04-01 00:00'") == expected
}

test "a spell at the end of the log may go on beyond it" with scenarios {
  readings = """
    time,temperature
    2026-03-02 06:00,5
    2026-03-02 06:30,5
    2026-02-30 07:00,5
    2026-03-02 07:30,5
    2026-03-02 08:00,5
    2026-03-02 08:30,7.5
    2026-03-02 09:00,7.6
    2026-03-02 09:30,9
    2026-03-02 10:00,10.5
    """
  expected = """
    Heat alarm (above 7.5 C for 600 min): POSSIBLE
    Earliest start    Latest end                 Lasts  Verdict   Seen
    2026-03-02 09:00  2026-03-02 10:10  60 min or more  POSSIBLE  10.5 C

    Freeze alarm (-0.5 C or below for 60 min): UNKNOWN
    Earliest start    Latest end                  Lasts  Verdict  Seen
    2026-03-02 06:30  2026-03-02 07:30  0 min to 60 min  UNKNOWN  nothing

    """
  case = Case {
    log: readings,
    started: "2026-03-02 06:00",
    downloaded: "2026-03-02 10:10",
    interval: "30m",
  }

  expect alarm_sections(case, "--high 7.5") == expected
}
