// The command line.
import cli
import time
import ./alarms { Alarm }
import ./checks { Margins }
import ./lengths { Unit }
import ./pieces { Logger }
import ./stamps { Calendar, Stamp }
import ./temperature { Celsius, SafeRange }
import ./totals { Period }

pub type Tolerance = temperature.Degrees where 0 <= it <= 500

// Puts a fridge logger's readings back on the real timeline after power cuts reset its clock.
// Write each TIME as "2026-03-01 08:30", in the clinic's own time.
pub data Options {
  log: cli.File,  // the logger's CSV file: time,temperature
  started: Text,  // when the log really began
  downloaded: Text,  // when the log was taken off the logger
  interval: Duration,  // how often the logger takes a reading, such as 10m
  checks: cli.File?,  // the staff's checks: time,temperature,logger_clock
  outages: cli.File?,  // the known power cuts: start,end
  from: Text?,  // the start of the period to review, if not --started
  to: Text?,  // the end of the period to review, if not --downloaded
  low: Celsius = 2,  // the lowest safe temperature
  high: Celsius = 8,  // the highest safe temperature
  factory: time.Date = time.Date { year: 2000, month: 1, day: 1 },  // the date after a reset
  format: Text?,  // strptime's format for the log's stamps
  slack: Duration = 10m,  // how far off a check's or an outage's time may be
  tolerance: Tolerance = 2,  // how many degrees a check may differ from the logger
  readings: Bool,  // print each reading's real time as CSV, in place of the report
  hours: Bool,  // give the report's lengths in hours to one decimal, with bounds rounded outward
  alarms: Bool,  // say whether the heat and freeze alarms were reached
  heat_for: Duration?,  // how long above --high reaches the heat alarm, if not 10h
  freeze_at: Celsius?,  // the freeze alarm's limit, if not -0.5
  freeze_for: Duration?,  // how long at or below that limit reaches the freeze alarm, if not 60m
}
  where low <= high, "--low is above --high",
    interval > 0s, "--every has to be above 0",
    not (alarms and readings), "--alarms can't be used with --readings",
    not (hours and readings), "--hours can't be used with --readings",
    alarms or heat_for is none, "--heat-for needs --alarms",
    alarms or freeze_at is none, "--freeze-at needs --alarms",
    alarms or freeze_for is none, "--freeze-for needs --alarms"

pub Options is cli.Cli {
  log as "LOG",
  started as "--started TIME",
  downloaded as "--downloaded TIME",
  interval as "--every LENGTH",
  slack as "--slack LENGTH",
  from as "--from TIME",
  to as "--to TIME",
  factory as "--factory DATE",
  format as "--format FORMAT",
  low as "--low DEGREES",
  high as "--high DEGREES",
  tolerance as "--tolerance DEGREES",
  heat_for as "--heat-for LENGTH",
  freeze_at as "--freeze-at DEGREES",
  freeze_for as "--freeze-for LENGTH"
}

// The options, once they've been checked.
pub data Setup {
  logger: Logger,
  format: Text?,
  period: Period,
  range: SafeRange,
  margins: Margins,
  alarms: List<Alarm> = [],  // those to report on
  unit: Unit = :minutes,     // of the report's lengths
}

pub data BadOption { message: Text }

pub fn Options.setup(self) -> Setup {
  logger = Logger {
    factory: @factory.start_of_day().seconds(),
    started: parse_time("--started", @started),
    downloaded: parse_time("--downloaded", @downloaded),
    interval: whole_seconds("--every", @interval),
  }

  if logger.downloaded < logger.started {
    fail BadOption { message: "--downloaded is before --started" }
  }

  if not logger.can_tell_resets() {
    fail BadOption {
      message: "--factory isn't far enough before --started to tell a reset clock from a set one",
    }
  }

  from = if @from is some(text) { parse_time("--from", text) } else { logger.started }
  to = if @to is some(text) { parse_time("--to", text) } else { logger.downloaded }
  if to < from {
    fail BadOption { message: "the period ends before it starts" }
  }

  if @format is some(format) and names_time_zone(format) {
    fail BadOption {
      message: "--format can't have %z, %Z or %s, since all times are the clinic's own",
    }
  }

  if @format is some(format) and ignores_am_or_pm(format) {
    fail BadOption {
      message: "in --format, %I and %p go together: "
        + "a 12-hour hour needs AM or PM, and a 24-hour hour can't have it",
    }
  }

  Setup {
    logger,
    format: @format,
    period: Period { from, to },
    range: SafeRange { low: @low, high: @high },
    margins: Margins { slack: whole_seconds("--slack", @slack), tolerance: @tolerance },
    alarms: if @alarms { [@heat_alarm(), @freeze_alarm()] } else { [] },
    unit: if @hours { :hours } else { :minutes },
  }
}

fn Options.heat_alarm(self) -> Alarm {
  Alarm { kind: :heat, limit: @high, length: alarm_length("--heat-for", @heat_for else 10h) }
}

fn Options.freeze_alarm(self) -> Alarm {
  limit: Celsius = @freeze_at else -0.5
  if limit >= @low {
    fail BadOption { message: "--freeze-at ({temperature.show(limit)}) has to be below --low" }
  }

  Alarm { kind: :freeze, limit, length: alarm_length("--freeze-for", @freeze_for else 60m) }
}

fn alarm_length(option: Str, duration: Duration) -> Size {
  if duration <= 0s { fail BadOption { message: "{option} has to be above 0" } }
  whole_seconds(option, duration)
}

fn parse_time(option: Str, text: Str) -> Stamp {
  stamps.parse_standard(text) else fail BadOption {
    message: "{option} needs a time that exists, such as \"2026-03-01 08:30\"",
  }
}

fn whole_seconds(option: Str, duration: Duration) -> Size {
  if duration < 0s or duration != Duration.from_seconds(duration.seconds()) {
    fail BadOption { message: "{option} needs a whole number of seconds, from 0 up" }
  }

  duration.seconds()
}

// The letter of each of a format's directives, such as the H of %H or of %_2H.
fn directives(format: Str) -> List<u8> {
  modifiers = ascii_set("_-^#EO0123456789")
  without_escapes = format.replace("%%", "")
  without_escapes.split('%').list()[1..].filter_map(rest => rest.get(rest.skip(0, modifiers)))
}

// strptime reads a zone that timegm then ignores, and reads %s in the computer's own zone.
fn names_time_zone(format: Str) -> Bool {
  directives(format).any(letter => letter is 'z' | 'Z' | 's')
}

// strptime drops PM from a 24-hour hour, and takes a 12-hour hour by itself for the morning.
fn ignores_am_or_pm(format: Str) -> Bool {
  letters = directives(format)
  if letters.has('p') {
    letters.any(letter => letter is 'H' | 'k' | 'R' | 'T' | 'X' | 'c')
  } else {
    letters.any(letter => letter is 'I' | 'l') and not letters.has('r')
  }
}

test "a time zone is found in a format, however it's written" {
  expect names_time_zone(each("%F %T%z", "%F %R %Z", "%s", "%_10s", "%%%z"))
  expect not names_time_zone(each("", "%FT%TZ", "%F %H:%M:%S", "%%s", "%"))
}
