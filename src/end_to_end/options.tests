// The options, and the files that they name.
import server/scenarios { CommandResult }
import ../main { run_with_files }
import ./cases { Case, refusal, usual }

test "another logger and range, with seconds that aren't rounded" with scenarios {
  log = "time,temperature\n01/01/2010 00:00:00,-20\n01/01/2010 00:01:30,-20\n"
  case = Case { ..usual, log, interval: "90s" }
  printed = case.run("--factory 2010-01-01 --format '%d/%m/%Y %T' --low -25 --high -15").stdout
  expect printed.contains("In range        1 min 30 s") and printed.contains("at most 358 min 30 s")
}

test "a freezer's log with a 12-hour clock, another column and CRLF line ends" with scenarios {
  readings = """
    n,time,temperature
    1,02/03/2026 11:58:30 AM,-20
    2,02/03/2026 12:00:00 PM,-15
    3,02/03/2026 12:01:30 PM,-15
    4,01/01/2010 12:00:00 AM,-9.5
    5,01/01/2010 12:01:30 AM,-14
    """
  expected = """
    Period reviewed: 2026-03-02 11:57 to 2026-03-02 12:15
    Safe range: -25 to -15 C

    Piece  Log lines  Clock       Lasts  Really began
    1      2-4        set         3 min  2026-03-02 11:58:30
    2      5-6        reset  1 min 30 s  2026-03-02 12:01:30 to 2026-03-02 12:13:30

    Earliest start       Latest start                   Lasts  State         Basis
    2026-03-02 11:57     2026-03-02 11:57          1 min 30 s  UNKNOWN       nothing logged
    2026-03-02 11:58:30  2026-03-02 11:58:30            3 min  in range      piece 1, -20 to -15 C
    2026-03-02 12:01:30  2026-03-02 12:01:30  0 min to 12 min  UNKNOWN       nothing logged
    2026-03-02 12:01:30  2026-03-02 12:13:30       1 min 30 s  OUT OF RANGE  piece 2, -14 to -9.5 C
    2026-03-02 12:03     2026-03-02 12:15     0 min to 12 min  UNKNOWN       nothing logged

    In range            3 min
    Out of range   1 min 30 s
    Unknown       13 min 30 s
    Period             18 min

    Time outside the range: at least 1 min 30 s, at most 15 min

    """
  case = Case {
    log: "{readings}\n".replace("\n", "\r\n"),
    started: "2026-03-02 11:57",
    downloaded: "2026-03-02 12:15",
    interval: "90s",
  }

  expect case.run("--format '%d/%m/%Y %I:%M:%S %p' --factory 2010-01-01 --low -25 --high -15")
    == CommandResult { stdout: expected }
}

fn expect_refused(case: Case, options: Str, message: Str) {
  outcome = case.run(options)
  expect outcome.exit_code == 2 and outcome.stdout == "" and outcome.stderr.contains(message)
}

test "bad options get no report" with scenarios {
  (options, message) = each(
    ("--from '2026-02-30 08:00'", "--from needs a time that exists"),
    ("--to '2026-03-01 08:00'", "the period ends before it starts"),
    ("--factory 2026-03-01", "--factory isn't far enough"),
    ("--slack 1500ms", "--slack needs a whole number"),
    ("--low 9", "--low is above --high"),
    ("--tolerance -1", "--tolerance must be 0 to 500"),
    ("--format %s", "--format can't have"),
    ("--alarms --heat-for 0s", "--heat-for has to be above 0"),
    ("--alarms --freeze-for 0m", "--freeze-for has to be above 0"),
    ("--alarms --heat-for 1500ms", "--heat-for needs a whole number"),
    ("--alarms --freeze-at 2", "--freeze-at (2) has to be below --low"),
    ("--alarms --low -0.5", "--freeze-at (-0.5) has to be below --low"),
    ("--heat-for 10h", "--heat-for needs --alarms"),
    ("--freeze-at -0.5", "--freeze-at needs --alarms"),
    ("--freeze-for 60m", "--freeze-for needs --alarms"),
    ("--alarms --readings", "--alarms can't be used with --readings"),
    ("--hours --readings", "--hours can't be used with --readings"),
  )
  expect_refused(usual, options, message)
}

test "a bad value for a required option gets no report" with scenarios {
  backward = Case { ..usual, downloaded: "2026-03-01 08:00" }
  expect_refused(backward, "", "--downloaded is before --started")
  expect_refused(Case { ..usual, interval: "0s" }, "", "--every has to be above 0")
}

test "a file that's missing, or is of another kind, gets no report" with scenarios {
  expect usual.run("--checks nowhere") == refusal("nowhere: no such file or folder")
  expect usual.run("--outages log.csv")
    == refusal("log.csv: line 1: expected a header with the columns start,end")
}

test "a repeated option takes its last value, unless it names a file" with scenarios {
  outcome = usual.run("--every 10m --downloaded '2026-03-02 23:00'")
  expect outcome == Case { ..usual, interval: "10m", downloaded: "2026-03-02 23:00" }.run()
  expect outcome.exit_code == 0 and outcome != usual.run()
}

test "a second --checks doesn't drop a warm check" with scenarios {
  readings = """
    time,temperature
    2026-03-02 04:00,5
    2026-03-02 04:30,5
    2026-03-02 16:30,5
    2026-03-02 17:00,5
    """
  outcome = run_with_files(
    [
      ("log.csv", readings),
      ("a.csv", "time,temperature,logger_clock\n2026-03-02 10:00,15,\n"),
      ("b.csv", "time,temperature,logger_clock\n2026-03-02 16:45,5,\n"),
    ],
    "log.csv --started '2026-03-02 04:00' --downloaded '2026-03-02 17:00' --every 30m "
      + "--alarms --checks a.csv --checks b.csv",
  )
  expect outcome == refusal("--checks can only be given once")
}

// The options come from the help, so that one that's added later is tried too.
test "no file that's named is dropped, since each option for one refuses a second" with scenarios {
  for_files = usual.run("--help").stdout
    .lines()
    .filter(line => line.words().get(1) == "PATH")
    .map(line => copy line.trim().cut(' ').0)
  expect for_files.has("--checks") and for_files.has("--outages")

  header = "time,temperature,logger_clock,start,end\n"
  files: [(Str, [u8]); 3] = [("log.csv", usual.log), ("a", header), ("b", header)]
  required = usual.required_arguments()
  for option in for_files {
    expect run_with_files(files, "{option} a {required}").exit_code == 0
    for again in ["{option} a", "{option} b", "{option}=b", "{option} b {option} a"] {
      expect run_with_files(files, "{option} a {required} {again}")
        == refusal("{option} can only be given once")
    }
  }

  expect usual.run("log.csv").exit_code == 2
}

test "six in the evening isn't placed at six in the morning" with scenarios {
  case = Case {
    log: "time,temperature\n03/02/2026 06:00 PM,5\n03/02/2026 06:30 PM,5\n",
    started: "2026-03-02 00:00",
    downloaded: "2026-03-02 23:00",
    interval: "30m",
  }

  outcome = case.run("--format '%m/%d/%Y {each("%H:%M %p", "%I:%M PM")}'")
  expect outcome.exit_code == 2 and outcome.stdout == ""
  expect outcome.stderr.contains("--format") and outcome.stderr.contains("%I and %p go together")

  printed = case.run("--format '%m/%d/%Y %I:%M %p'").stdout
  expect printed.contains("set    30 min  2026-03-02 18:00\n")
}

// Returns where a reading of 2 March is placed, or none if its format is refused.
fn time_placed(format: Str, written: Str) -> Text? {
  log = "time,temperature\n2026-03-02 {written},5\n"
  case = Case { ..usual, log, downloaded: "2026-03-02 23:00" }
  outcome = case.run("--readings --format '%F {format}'")
  if outcome.exit_code == 2 and outcome.stderr.contains("%I and %p go together") { return none }

  expect outcome.exit_code == 0
  copy outcome.stdout.lines()[1].split(',').list()[3]
}

test "each way to write a 24-hour hour is read without PM, and refused with it" with scenarios {
  (format, written) = each(
    ("%H:%M", "21:30"),
    ("%_2H:%M", "21:30"),
    ("%OH:%M", "21:30"),
    ("%k:%M", "21:30"),
    ("%R", "21:30"),
    ("%R %%p %%I", "21:30 %p %I"),
    ("%T", "21:30:00"),
    ("%X", "21:30:00"),
    ("%EX", "21:30:00"),
    ("%c", "Mon Mar 2 21:30:00 2026"),
  )
  expect time_placed(format, written) == "2026-03-02 21:30"
  expect time_placed("{format} %p", "{written.replace("21", "09")} PM") is none
  expect time_placed("%^p {format}", "PM {written.replace("21", "09")}") is none
}

test "each way to write a 12-hour hour is read with PM, and refused without it" with scenarios {
  format = each("%I:%M", "%l:%M", "%-I:%M", "%OI:%M")
  expect time_placed("{format} %p", "9:30 PM") == "2026-03-02 21:30"
  expect time_placed("%^p {format}", "pm 9:30") == "2026-03-02 21:30"
  expect time_placed("%r", "09:30:00 PM") == "2026-03-02 21:30"
  expect time_placed(format, "9:30") is none

  // None of these reads PM. glibc's strptime has no %P.
  for other in ["PM", "%%p", "%P"] { expect time_placed("{format} {other}", "9:30 PM") is none }
}

test "a format with a time zone is refused" with scenarios {
  readings = """
    time,temperature
    2026-03-02 06:00 +0300,5
    2026-03-02 06:30 +0300,5
    """
  case = Case {
    log: readings,
    started: "2026-03-02 06:00",
    downloaded: "2026-03-02 08:00",
    interval: "30m",
  }

  expect case.run("--format '%F %R %z'")
    == refusal("--format can't have %z, %Z or %s, since all times are the clinic's own")
}
