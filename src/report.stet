// Writes a review for people to read.
import unicode
import ./alarms { Alarm }
import ./evidence { Source }
import ./lengths { Unit }
import ./review { Review }
import ./spells
import ./stamps { show }
import ./temperature { Celsius }
import ./timeline { Basis, Entry }
import ./totals { Period, Totals }
import ./true_totals { are_exact, are_safe_to_show }
import ./windows { Window, Windows }

pub fn text(review: Review) -> Text {
  // These claims don't read the text, but they see what each call is given. So the totals take two
  // steps: the exact ones are rounded,
  claim Totals.rounded called
  claim before Totals.rounded(exact, _) { are_exact(exact, review) }

  // and the rounded ones are printed.
  claim summary called
  claim before summary(rounded, unit) { are_safe_to_show(rounded, review, unit) }

  sections = [
    heading(review),
    piece_table(review),
    timeline_table(review),
    summary(review.totals.rounded(review.setup.unit), review.setup.unit),
    review.setup.alarms.map(alarm => alarm_section(review, alarm)).join("\n"),
    rejected_lines(review),
    notes(review),
  ]
  sections.filter(section => not section.is_empty()).join("\n")
}

pub fn name_of(source: Source) -> Text {
  match source {
    :outage(line) => "outages line {line}"
    :check(line) => "checks line {line}"
  }
}

fn heading(review: Review) -> Text {
  (period, range) = (review.setup.period, review.setup.range)
  "Period reviewed: {show(period.from)} to {show(period.to)}\n"
    + "Safe range: {show_degrees(range.low, range.high)}\n"
}

fn piece_table(review: Review) -> Text {
  if review.log.pieces.is_empty() { return "" }

  var rows: List<List<Text>> = [["Piece", "Log lines", "Clock", "Lasts", "Really began"]]
  for at, piece in review.log.pieces {
    lines = "{piece.first().line}-{piece.last().line}"
    for index, began in show_starts(review.placement.bounds[at].starts) {
      rows.push(
        if index == 0 {
          ["{at + 1}", lines, piece.clock.name, review.setup.unit.show(piece.length()), began]
        } else {
          ["", "", "", "or", began]
        }
      )
    }
  }

  unicode.format_table(rows, [:left, :left, :left, :right])
}

fn timeline_table(review: Review) -> Text {
  period = review.setup.period
  var rows: List<List<Text>> = [["Earliest start", "Latest start", "Lasts", "State", "Basis"]]
  for entry in timeline.of(review) {
    rows.push([
      show(entry.start.first),
      show(entry.start.last),
      show_length(entry, review.setup.unit),
      entry.state.label,
      show_basis(entry.basis) + outside_mark(period, entry.start.first, entry.end.last),
    ])
  }

  unicode.format_table(rows, [:left, :left, :right])
}

// Rounding up a row that's in range would count time without a reading as cold.
fn show_length(entry: Entry, unit: Unit) -> Text {
  if entry.state == :in_range { return unit.show(unit.round_down(entry.length.first)) }

  unit.show_bounds(entry.length.first, entry.length.last)
}

fn outside_mark(period: Period, earliest_start: Int, latest_end: Int) -> Str {
  is_inside = period.from <= earliest_start and latest_end <= period.to
  if is_inside { "" } else { " (may reach outside the period)" }
}

// A long list of windows would bury the rest of the report.
fn show_starts(starts: Windows) -> List<Text> {
  if starts.all.size <= 5 { return starts.all.map(window => show_window(window)) }

  ["{show_window(starts.hull())}, in {starts.all.size} separate windows"]
}

test "many windows are summed up in one line" {
  var starts = Windows()
  for hour in 0..6 { starts.add(3600 * hour, 3600 * hour + 60) }
  expect show_starts(starts) == ["1970-01-01 00:00 to 1970-01-01 05:01, in 6 separate windows"]
}

fn show_window(window: Window) -> Text {
  first = show(window.first)
  if window.first == window.last { first } else { "{first} to {show(window.last)}" }
}

fn show_degrees(low: Celsius, high: Celsius) -> Text {
  from = if low == high { "" } else { "{temperature.show(low)} to " }
  "{from}{temperature.show(high)} C"
}

fn show_basis(basis: Basis) -> Text {
  match basis {
    :no_piece => "nothing logged"
    :no_reading(piece) => "piece {piece}, no reading"
    :readings(piece, coldest, warmest) => "piece {piece}, {show_degrees(coldest, warmest)}"
  }
}

// The totals have to be rounded already, since `unit.show` would take each to the nearest.
fn summary(totals: Totals, unit: Unit) -> Text {
  table_text = unicode.format_table(
    [
      ["In range", unit.show(totals.in_range)],
      ["Out of range", unit.show(totals.out_of_range)],
      ["Unknown", unit.show(totals.unknown)],
      ["Period", unit.show(totals.period())],
    ],
    [:left, :right],
  )

  (least, greatest) = (unit.show(totals.least_outside()), unit.show(totals.greatest_outside()))
  "{table_text}\nTime outside the range: at least {least}, at most {greatest}\n"
}

fn alarm_section(review: Review, alarm: Alarm) -> Text {
  listed = spells.of(review, alarm)
  title = "{show_alarm(alarm, review.setup.unit)}: {spells.worst_verdict(listed).label}\n"
  if listed.is_empty() { return title }

  var rows: List<List<Text>> = [["Earliest start", "Latest end", "Lasts", "Verdict", "Seen"]]
  for spell in listed {
    seen = spell.seen.map(celsius => show_degrees(celsius, celsius)) else "nothing"
    rows.push([
      show(spell.earliest_start),
      show(spell.latest_end),
      review.setup.unit.show_bounds(spell.least, spell.greatest),
      spell.verdict.label,
      seen + outside_mark(review.setup.period, spell.earliest_start, spell.latest_end),
    ])
  }

  title + unicode.format_table(rows, [:left, :left, :right])
}

fn show_alarm(alarm: Alarm, unit: Unit) -> Text {
  (limit, length) = (temperature.show(alarm.limit), unit.show(alarm.length))
  match alarm.kind {
    :heat => "Heat alarm (above {limit} C for {length})"
    :freeze => "Freeze alarm ({limit} C or below for {length})"
  }
}

fn rejected_lines(review: Review) -> Text {
  titled("Rejected", review.log.rejected.map(remark => "log line {remark.line}: {remark.message}"))
}

fn notes(review: Review) -> Text {
  var lines = review.placement.notes.map(note => "{name_of(note.source)}: {note.message}")

  // A check has no length to add to the totals, but it may be the only sign of a warm outage.
  for check in review.evidence.checks {
    celsius = check.celsius else continue
    is_in_period = review.setup.period.from <= check.time <= review.setup.period.to
    if is_in_period and review.setup.range.state_of(celsius) == :out_of_range {
      seen = "{temperature.show(celsius)} C at {show(check.time)}"
      lines.push("{name_of(:check(check.line))}: {seen} is out of range")
    }
  }

  titled("Notes", lines)
}

fn titled(title: Str, lines: [Text]) -> Text {
  if lines.is_empty() { "" } else { "{title}\n{lines.join("\n")}\n" }
}
