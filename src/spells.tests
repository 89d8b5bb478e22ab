// Times here are in minutes since the log started, and readings are due every 10.
import ./checks { Margins }
import ./clinic { Clinic, Episode, Event, Minutes, WholeDegrees, real }
import ./every_sequence
import ./evidence { Evidence }
import ./log_file
import ./options { Setup }
import ./pieces { Logger }
import ./stamps
import ./temperature { SafeRange }
import ./totals { Period }

const heat = Alarm { kind: :heat, limit: 8, length: 30 * 60 }

// The log has a word for each line, such as "20=9" for 9 C at minute 20, or "r20=9" if the clock
// was reset. The tolerance is so wide that no written temperature moves a piece.
fn review_of(
  log: Str,
  end: Int,
  written: [(Int, Celsius)] = [],
  period: (Int, Int)? = none,
) -> Review {
  logger = Logger { factory: 0, started: real(0), downloaded: real(end), interval: 600 }
  var text = "time,temperature\n"
  for word in log.words() {
    (time, some(degrees)) = word.cut('=') else panic("no temperature in {word}")
    minute = time.trim_prefix("r").to_int()
    stamp = minute.map(n => if time.starts_with("r") { 60 * n } else { real(n) })
    text.add("{stamp.map(n => stamps.show(n)) else time},{degrees}\n")
  }

  margins = Margins { slack: 600, tolerance: 500 }
  (from, to) = period else (0, end)
  range = SafeRange { low: 2, high: 8 }
  sheet = written.map(((minute, celsius)) => Check { line: 2, time: real(minute), celsius })
  Review(
    Setup { logger, format: none, period: Period { from: real(from), to: real(to) }, range },
    log_file.parse(text, none, logger),
    Evidence { checks: sheet, margins },
  )
}

// Gives each spell's ends, lengths, verdict and what was seen.
fn heat_spells(found: Review) -> Text {
  of(found, heat)
    .map(spell => {
      ends = "{(spell.earliest_start - real(0)) / 60}-{(spell.latest_end - real(0)) / 60}"
      greatest = spell.greatest.map(seconds => "{seconds / 60}") else ""
      seen = spell.seen.map(temperature.show) else "nothing"
      "{ends} {spell.least / 60}..{greatest} {spell.verdict.name} {seen}"
    })
    .join("; ")
}

test "a spell is certain only if its readings leave no break" {
  expect heat_spells(review_of("0=5 10=9 20=11 30=9 40=5 50=5", 50)) == "10-40 30..30 certain 11"
  broken = each("10=9 30=9", "10=9 20=ERR 30=9", "10=9 20=9 torn=9 30=9")
  expect heat_spells(review_of("0=5 {broken} 40=5 50=5", 50)) == "10-40 10..30 possible 9"
}

test "a reading that stands for no time ends no spell, but is seen" {
  expect heat_spells(review_of("0=5 10=9 20=5 torn=5 30=9 40=5 50=5", 50))
    == "10-40 10..30 possible 9"
  expect heat_spells(review_of("0=5 10=9 20=5 r0=9 r10=5 r20=5", 40)) == "10-30 10..20 ruled_out 9"
  expect heat_spells(review_of("0=5 10=12 r0=5 r10=5", 20)) == "10-10 0..0 ruled_out 12"
}

test "runs in two pieces aren't joined, even with no room between them" {
  expect heat_spells(review_of("0=5 10=9 20=9 30=9 r0=9 r10=9 r20=5 r30=5", 60))
    == "10-50 20..40 possible 9"
}

test "a spell inside one piece is measured by its clock, wherever the piece lay" {
  expect heat_spells(review_of("r0=5 r10=9 r20=5 r30=5", 55)) == "10-45 10..10 ruled_out 9"
}

test "a spell that's seen at an outer end has no greatest length" {
  expect heat_spells(review_of("0=9 10=5 20=12", 20))
    == "0-10 10.. possible 9; 20-20 0.. possible 12"
  expect heat_spells(review_of("", 20, [(5, 9)])) == "0-20 0.. possible 9"
  expect heat_spells(review_of("", 30)) == "0-30 0..30 unknown nothing"
  expect heat_spells(review_of("", 29)) == ""
}

test "a wider period moves the outer ends" {
  expect heat_spells(review_of("0=5 10=5", 10, [(45, 9)], (-30, 50)))
    == "-30-0 0..30 unknown nothing; 10-50 0.. possible 9"
}

test "a written temperature is seen from the spell's start to its end, with no slack" {
  log = "0=5 40=5 50=5"
  expect heat_spells(review_of(log, 50, [(41, 20), (each(10, 40), 9), (9, 20), (20, 5)]))
    == "10-40 0..30 possible 9"
}

test "a written temperature makes no spell where there's no time" {
  expect heat_spells(review_of("0=5 10=5 r0=5 r10=5", 20, [(0, 9), (10, 9), (20, 9)])) == ""
}

test "a spell that touches the period is measured whole" {
  log = "0=5 10=9 20=9 30=9 40=5 50=5"
  expect heat_spells(review_of(log, 50, period: each((0, 10), (20, 25), (40, 50))))
    == "10-40 30..30 certain 9"
  expect heat_spells(review_of(log, 50, period: each((0, 9), (41, 50)))) == ""
}

// A reading for the slow model, which follows README.md and NOTES.md, and uses no stretches.
data Taken { piece: Int, earliest: Int, latest: Int, stands_for: Int, celsius: Celsius }

fn every_reading(found: Review) -> List<Taken> {
  var all = List<Taken>()
  for at, piece in found.log.pieces {
    starts = found.placement.bounds[at].starts
    for index, reading in piece.readings {
      celsius = reading.celsius else continue
      offset = reading.stamp - piece.readings[0].stamp
      stands_for = if piece.readings.get(index + 1) is some(next) and next.lost_before == 0 {
        min(next.stamp - reading.stamp, found.setup.logger.interval)
      } else {
        0
      }

      (earliest, latest) = (starts.earliest() + offset, starts.latest() + offset)
      all.push(Taken { piece: at, earliest, latest, stands_for, celsius })
    }
  }

  all
}

fn model_is_past(alarm: Alarm, celsius: Celsius) -> Bool {
  (celsius > alarm.limit) == (alarm.kind == :heat)
}

fn longest_run(past: [Taken]) -> Int {
  var longest = 0, run = 0
  for at, taken in past {
    continues = past.get(at - 1) is some(before)
      and before.piece == taken.piece
      and before.earliest + before.stands_for == taken.earliest
    run = taken.stands_for + if continues { run } else { 0 }
    longest = max(longest, run)
  }

  longest
}

// The spell with the `past` readings, between two clear ones or the outer ends, if it's listed.
fn model_spell(
  found: Review,
  alarm: Alarm,
  before: Taken?,
  past: [Taken],
  after: Taken?,
) -> Spell? {
  (logger, period) = (found.setup.logger, found.setup.period)
  start =
    before.map(clear => clear.earliest + clear.stands_for) else min(logger.started, period.from)
  end = after?.latest else max(logger.downloaded, period.to)
  longest = if before is some(a) and after is some(b) and a.piece == b.piece {
    b.latest - (a.latest + a.stands_for)
  } else {
    end - start
  }

  if longest == 0 and past.is_empty() or end < period.from or start > period.to { return none }

  written = found.evidence.checks
    .filter(check => start <= check.time <= end)
    .filter_map(check => check.celsius)
    .filter(celsius => model_is_past(alarm, celsius))
  degrees = (past.map(taken => taken.celsius) + written).sorted()
  seen: Celsius? = if alarm.kind == :heat { degrees.last() } else { degrees.first() }
  is_open = (before is none or after is none) and seen is not none
  least = longest_run(past)
  verdict: Verdict = if least >= alarm.length {
    :certain
  } else if seen is not none {
    if is_open or longest >= alarm.length { :possible } else { :ruled_out }
  } else if longest >= alarm.length {
    :unknown
  } else {
    return none
  }

  greatest: Int? = if is_open { none } else { longest }
  Spell { earliest_start: start, latest_end: end, least, greatest, seen, verdict }
}

fn model_spells(found: Review, alarm: Alarm) -> List<Spell> {
  var all = List<Spell?>(), before: Taken? = none, past = List<Taken>()
  for taken in every_reading(found) {
    if model_is_past(alarm, taken.celsius) {
      past.push(taken)
    } else if taken.stands_for > 0 {
      all.push(model_spell(found, alarm, before, past, taken))
      (before, past) = (taken, [])
    }
  }

  (all + [model_spell(found, alarm, before, past, none)]).filter_map(spell => spell)
}

// The minutes from and to of each unbroken time that the fridge really spent past the limit.
fn true_spells(truth: Clinic, alarm: Alarm) -> List<(Int, Int)> {
  var all = List<(Int, Int)>(), from = 0
  for minute in 0..=truth.fridge.size {
    if truth.fridge.get(minute) is some(degrees) and model_is_past(alarm, whole_degrees(degrees)) {
      continue
    }

    if from < minute { all.push((from, minute)) }
    from = minute + 1
  }

  all
}

fn whole_degrees(degrees: Int) -> Celsius {
  temperature.parse("{degrees}") else panic("the clinic's fridge stays within the bounds")
}

fn compare_spells(truth: Clinic, alarm: Alarm, from: Int, to: Int) {
  found = truth.review(from, to)
  listed = of(found, alarm)
  expect listed == model_spells(found, alarm)

  reached = true_spells(truth, alarm).filter(((start, end)) => 60 * (end - start) >= alarm.length)
  for (start, end) in reached {
    if end < from or start > to { continue }

    expect worst_verdict(listed) != :ruled_out
    expect listed.any(
      spell => spell.verdict != :ruled_out
        and spell.earliest_start <= real(start)
        and real(end) <= spell.latest_end
    )
  }

  for spell in listed {
    expect Int(worst_verdict(listed)) <= Int(spell.verdict)
    expect spell.verdict != :certain
      or reached.any(
        ((start, end)) => spell.earliest_start <= real(start) and real(end) <= spell.latest_end
      )
  }
}

// The second period reaches `overhang` intervals beyond the ends of the log.
test "the spells agree with the slow model, and with what really happened" (
  history: List<Episode>,
  kind: alarms.Kind,
  limit: WholeDegrees,
  minutes: Minutes,
  ends: (u8, u8),
  overhang: (clinic.Delay, clinic.Delay),
) {
  truth = clinic.after(history) else return
  alarm = Alarm { kind, limit: whole_degrees(limit), length: 60 * minutes }
  (from, to) = truth.period(ends.0, ends.1)
  compare_spells(truth, alarm, from, to)
  compare_spells(truth, alarm, -10 * overhang.0, truth.fridge.size + 10 * overhang.1)
}

// Generated histories seldom break a spell in several ways at once.
test "the spells are right however warm and cold times meet cuts and lost readings" {
  steps: [(Minutes, WholeDegrees, Event); 6] = [
    (21, 5, :cut(20, true)),
    (1, 5, :cut(5, false)),
    (21, 11, :cut(20, false)),
    (20, 12, :tear_next_line),
    (20, 5, :miss(2)),
    (14, 9, :check_thermometer),
  ]
  alarm = Alarm { kind: each(alarms.Kind.all), limit: 8, length: 30 * 60 }
  for sequence in every_sequence.list(steps, 4) {
    history =
      sequence.map(((length, degrees, event)) => Episode { length, degrees, event, error: 0 })
    truth = clinic.after(history) else continue
    compare_spells(truth, alarm, 0, truth.fridge.size)
    compare_spells(truth, alarm, 30, 50)
  }
}
