// Times here are in minutes since the log started, and readings are due every 10.
import ./checks { Margins }
import ./clinic { real }
import ./log_file
import ./options { Setup }
import ./pieces { Logger }
import ./placement { Evidence }
import ./stamps
import ./temperature { SafeRange }
import ./totals { Period }

const heat = Alarm { kind: :heat, limit: 8, length: 30 * 60 }

// The log has a word for each line, such as "20=9" for 9 C at minute 20, or "r20=9" if the clock
// was reset. The tolerance is so wide that no written temperature moves a piece.
fn review_of(
  log: Str,
  end: Int,
  written: [(Int, Celsius)] = [],
  period: (Int, Int)? = none,
) -> Review {
  logger = Logger { factory: 0, started: real(0), downloaded: real(end), interval: 600 }
  var text = "time,temperature\n"
  for word in log.words() {
    (time, some(degrees)) = word.cut('=') else panic("no temperature in {word}")
    minute = time.trim_prefix("r").to_int()
    stamp = minute.map(n => if time.starts_with("r") { 60 * n } else { real(n) })
    text.add("{stamp.map(n => stamps.show(n)) else time},{degrees}\n")
  }

  margins = Margins { slack: 600, tolerance: 500 }
  (from, to) = period else (0, end)
  range = SafeRange { low: 2, high: 8 }
  sheet = written.map(((minute, celsius)) => Check { line: 2, time: real(minute), celsius })
  Review(
    Setup {
      logger,
      format: none,
      period: Period { from: real(from), to: real(to) },
      range,
      margins,
    },
    log_file.parse(text, none, logger),
    Evidence { checks: sheet, margins },
  )
}

// Gives each spell's ends, lengths, verdict and what was seen.
fn heat_spells(found: Review) -> Text {
  of(found, heat)
    .map(spell => {
      ends = "{(spell.earliest_start - real(0)) / 60}-{(spell.latest_end - real(0)) / 60}"
      greatest = spell.greatest.map(seconds => "{seconds / 60}") else ""
      seen = spell.seen.map(temperature.show) else "nothing"
      "{ends} {spell.least / 60}..{greatest} {spell.verdict.name} {seen}"
    })
    .join("; ")
}

test "a spell is certain only if its readings leave no break" {
  expect heat_spells(review_of("0=5 10=9 20=11 30=9 40=5 50=5", 50)) == "10-40 30..30 certain 11"
  broken = each("10=9 30=9", "10=9 20=ERR 30=9", "10=9 20=9 torn=9 30=9")
  expect heat_spells(review_of("0=5 {broken} 40=5 50=5", 50)) == "10-40 10..30 possible 9"
}

test "a reading that stands for no time ends no spell, but is seen" {
  expect heat_spells(review_of("0=5 10=9 20=5 torn=5 30=9 40=5 50=5", 50))
    == "10-40 10..30 possible 9"
  expect heat_spells(review_of("0=5 10=9 20=5 r0=9 r10=5 r20=5", 40)) == "10-30 10..20 ruled_out 9"
  expect heat_spells(review_of("0=5 10=12 r0=5 r10=5", 20)) == "10-10 0..0 ruled_out 12"
}

test "runs in two pieces aren't joined, even with no room between them" {
  expect heat_spells(review_of("0=5 10=9 20=9 30=9 r0=9 r10=9 r20=5 r30=5", 60))
    == "10-50 20..40 possible 9"
}

test "a spell inside one piece is measured by its clock, wherever the piece lay" {
  expect heat_spells(review_of("r0=5 r10=9 r20=5 r30=5", 55)) == "10-45 10..10 ruled_out 9"
}

test "a spell that's seen at an outer end has no greatest length" {
  expect heat_spells(review_of("0=9 10=5 20=12", 20))
    == "0-10 10.. possible 9; 20-20 0.. possible 12"
  expect heat_spells(review_of("", 20, [(5, 9)])) == "0-20 0.. possible 9"
  expect heat_spells(review_of("", 30)) == "0-30 0..30 unknown nothing"
  expect heat_spells(review_of("", 29)) == ""
}

test "a wider period moves the outer ends" {
  expect heat_spells(review_of("0=5 10=5", 10, [(45, 9)], (-30, 50)))
    == "-30-0 0..30 unknown nothing; 10-50 0.. possible 9"
}

test "a written temperature is seen from the spell's start to its end, with no slack" {
  log = "0=5 40=5 50=5"
  expect heat_spells(review_of(log, 50, [(41, 20), (each(10, 40), 9), (9, 20), (20, 5)]))
    == "10-40 0..30 possible 9"
}

test "a written temperature makes no spell where there's no time" {
  expect heat_spells(review_of("0=5 10=5 r0=5 r10=5", 20, [(0, 9), (10, 9), (20, 9)])) == ""
}

test "a spell that touches the period is measured whole" {
  log = "0=5 10=9 20=9 30=9 40=5 50=5"
  expect heat_spells(review_of(log, 50, period: each((0, 10), (20, 25), (40, 50))))
    == "10-40 30..30 certain 9"
  expect heat_spells(review_of(log, 50, period: each((0, 9), (41, 50)))) == ""
}
