// The command line.
import cli
import system { Setting }
import time
import ./alarms { Alarm }
import ./checks { Margins, Tolerance }
import ./lengths { Unit }
import ./pieces { Logger }
import ./stamps { Stamp }
import ./temperature { Celsius, SafeRange }
import ./totals { Period }

// Puts a fridge logger's readings back on the real timeline after power cuts reset its clock.
// Write each TIME as "2026-03-01 08:30", in the clinic's own time.
pub data Options {
  log: cli.File,  // the logger's CSV file: time,temperature
  started: Text,  // when the log really began
  downloaded: Text,  // when the log was taken off the logger
  interval: Duration,  // how often the logger takes a reading, such as 10m
  checks: cli.File?,  // the staff's checks: time,temperature,logger_clock
  outages: cli.File?,  // the known power cuts: start,end
  from: Text?,  // the start of the period to review, if not --started
  to: Text?,  // the end of the period to review, if not --downloaded
  low: Celsius = 2,  // the lowest safe temperature
  high: Celsius = 8,  // the highest safe temperature
  factory: time.Date = time.Date { year: 2000, month: 1, day: 1 },  // the date after a reset
  format: Text?,  // strptime's format for the log's stamps
  slack: Duration = 10m,  // how far off a check's or an outage's time may be
  tolerance: Tolerance = 2,  // how many degrees a check may differ from the logger
  readings: Bool,  // print each reading's real time as CSV, in place of the report
  hours: Bool,  // give the report's lengths in hours to one decimal, with bounds rounded outward
  alarms: Bool,  // say whether the heat and freeze alarms were reached
  heat_for: Duration?,  // how long above --high reaches the heat alarm, if not 10h
  freeze_at: Celsius?,  // the freeze alarm's limit, if not -0.5
  freeze_for: Duration?,  // how long at or below that limit reaches the freeze alarm, if not 60m
}
  where low <= high, "--low is above --high",
    interval > 0s, "--every has to be above 0",
    not (alarms and readings), "--alarms can't be used with --readings",
    not (hours and readings), "--hours can't be used with --readings",
    alarms or heat_for is none, "--heat-for needs --alarms",
    alarms or freeze_at is none, "--freeze-at needs --alarms",
    alarms or freeze_for is none, "--freeze-for needs --alarms"

pub Options is cli.Cli {
  log as "LOG",
  started as "--started TIME",
  downloaded as "--downloaded TIME",
  interval as "--every LENGTH",
  slack as "--slack LENGTH",
  from as "--from TIME",
  to as "--to TIME",
  factory as "--factory DATE",
  format as "--format FORMAT",
  low as "--low DEGREES",
  high as "--high DEGREES",
  tolerance as "--tolerance DEGREES",
  heat_for as "--heat-for LENGTH",
  freeze_at as "--freeze-at DEGREES",
  freeze_for as "--freeze-for LENGTH"
}

// The options, once they've been checked. The margins aren't here, since the Evidence holds them.
pub data Setup {
  logger: Logger,
  format: Text?,
  period: Period,
  range: SafeRange,
  alarms: List<Alarm> = [],  // those to report on
  unit: Unit = :minutes,     // of the report's lengths
}

pub data BadOption { message: Text }

// Checks all that std/cli doesn't. `args` is the command line that these options were read from.
pub fn Options.validate(self, args: [Setting]) -> (Setup, Margins) {
  refuse_second_file(args)

  logger = Logger {
    factory: @factory.start_of_day().seconds(),
    started: parse_time("--started", @started),
    downloaded: parse_time("--downloaded", @downloaded),
    interval: whole_seconds("--every", @interval),
  }

  if logger.downloaded < logger.started {
    fail BadOption { message: "--downloaded is before --started" }
  }

  if not logger.can_tell_resets() {
    fail BadOption {
      message: "--factory isn't far enough before --started to tell a reset clock from a set one",
    }
  }

  from = if @from is some(text) { parse_time("--from", text) } else { logger.started }
  to = if @to is some(text) { parse_time("--to", text) } else { logger.downloaded }
  if to < from {
    fail BadOption { message: "the period ends before it starts" }
  }

  if @format is some(format) { refuse_bad_format(format) }

  margins = Margins { slack: whole_seconds("--slack", @slack), tolerance: @tolerance }
  setup = Setup {
    logger,
    format: @format,
    period: Period { from, to },
    range: SafeRange { low: @low, high: @high },
    alarms: if @alarms { [@heat_alarm(), @freeze_alarm()] } else { [] },
    unit: if @hours { :hours } else { :minutes },
  }

  (setup, margins)
}

// std/cli keeps only the last value of a repeated option, which would drop a file of evidence. Its
// `reject_repeats` would refuse every other option too.
fn refuse_second_file(args: [Setting]) {
  named = args[..args.find_where(arg => arg == "--") else args.size]
  for option in ["--checks", "--outages"] {
    if named.count(arg => arg.cut('=').0 == option) > 1 {
      fail BadOption { message: "{option} can only be given once" }
    }
  }
}

fn refuse_bad_format(format: Str) {
  if stamps.names_time_zone(format) {
    fail BadOption {
      message: "--format can't have %z, %Z or %s, since all times are the clinic's own",
    }
  }

  if stamps.ignores_am_or_pm(format) {
    fail BadOption {
      message: "in --format, %I and %p go together: "
        + "a 12-hour hour needs AM or PM, and a 24-hour hour can't have it",
    }
  }
}

fn Options.heat_alarm(self) -> Alarm {
  Alarm { kind: :heat, limit: @high, length: alarm_length("--heat-for", @heat_for else 10h) }
}

fn Options.freeze_alarm(self) -> Alarm {
  limit: Celsius = @freeze_at else -0.5
  if limit >= @low {
    fail BadOption { message: "--freeze-at ({temperature.show(limit)}) has to be below --low" }
  }

  Alarm { kind: :freeze, limit, length: alarm_length("--freeze-for", @freeze_for else 60m) }
}

fn alarm_length(option: Str, duration: Duration) -> Size {
  if duration <= 0s { fail BadOption { message: "{option} has to be above 0" } }
  whole_seconds(option, duration)
}

fn parse_time(option: Str, text: Str) -> Stamp {
  stamps.parse_standard(text) else fail BadOption {
    message: "{option} needs a time that exists, such as \"2026-03-01 08:30\"",
  }
}

fn whole_seconds(option: Str, duration: Duration) -> Size {
  if duration < 0s or duration != Duration.from_seconds(duration.seconds()) {
    fail BadOption { message: "{option} needs a whole number of seconds, from 0 up" }
  }

  duration.seconds()
}
