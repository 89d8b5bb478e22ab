// Writes a review for people to read.
import unicode
import ./alarms { Alarm }
import ./evidence { Source }
import ./lengths { Unit }
import ./order
import ./review { Review }
import ./spells
import ./stamps { show }
import ./temperature { Celsius }
import ./timeline { Basis, Entry }
import ./totals { Period }
import ./windows { Window, Windows }

pub fn text(review: Review) -> Text {
  claim show_figures called
  claim before show_figures(figures, _) { figures.are_true_of(review) }
  claim show_rounded called
  claim before show_rounded(figures, unit) { figures.are_safe_to_show(review, unit) }

  sections = [
    heading(review),
    piece_table(review),
    timeline_table(review),
    summary(review),
    review.setup.alarms.map(alarm => alarm_section(review, alarm)).join("\n"),
    rejected_lines(review),
    notes(review),
  ]
  sections.filter(section => not section.is_empty()).join("\n")
}

pub fn name_of(source: Source) -> Text {
  match source {
    :outage(line) => "outages line {line}"
    :check(line) => "checks line {line}"
  }
}

fn heading(review: Review) -> Text {
  (period, range) = (review.setup.period, review.setup.range)
  "Period reviewed: {show(period.from)} to {show(period.to)}\n"
    + "Safe range: {show_degrees(range.low, range.high)}\n"
}

fn piece_table(review: Review) -> Text {
  if review.log.pieces.is_empty() { return "" }

  var rows: List<List<Text>> = [["Piece", "Log lines", "Clock", "Lasts", "Really began"]]
  for at, piece in review.log.pieces {
    lines = "{piece.first().line}-{piece.last().line}"
    for index, began in show_starts(review.placement.bounds[at].starts) {
      rows.push(
        if index == 0 {
          ["{at + 1}", lines, piece.clock.name, review.setup.unit.show(piece.length()), began]
        } else {
          ["", "", "", "or", began]
        }
      )
    }
  }

  unicode.format_table(rows, [:left, :left, :left, :right])
}

fn timeline_table(review: Review) -> Text {
  period = review.setup.period
  var rows: List<List<Text>> = [["Earliest start", "Latest start", "Lasts", "State", "Basis"]]
  for entry in timeline.of(review) {
    rows.push([
      show(entry.start.first),
      show(entry.start.last),
      show_length(entry, review.setup.unit),
      entry.state.label,
      show_basis(entry.basis) + outside_mark(period, entry.start.first, entry.end.last),
    ])
  }

  unicode.format_table(rows, [:left, :left, :right])
}

// Rounding up a row that's in range would count time without a reading as cold.
fn show_length(entry: Entry, unit: Unit) -> Text {
  if entry.state == :in_range { return unit.show(unit.round_down(entry.length.first)) }

  unit.show_bounds(entry.length.first, entry.length.last)
}

fn outside_mark(period: Period, earliest_start: Int, latest_end: Int) -> Str {
  is_inside = period.from <= earliest_start and latest_end <= period.to
  if is_inside { "" } else { " (may reach outside the period)" }
}

// A long list of windows would bury the rest of the report.
fn show_starts(starts: Windows) -> List<Text> {
  if starts.all.size <= 5 { return starts.all.map(window => show_window(window)) }

  ["{show_window(starts.hull())}, in {starts.all.size} separate windows"]
}

test "many windows are summed up in one line" {
  var starts = Windows()
  for hour in 0..6 { starts.add(3600 * hour, 3600 * hour + 60) }
  expect show_starts(starts) == ["1970-01-01 00:00 to 1970-01-01 05:01, in 6 separate windows"]
}

fn show_window(window: Window) -> Text {
  first = show(window.first)
  if window.first == window.last { first } else { "{first} to {show(window.last)}" }
}

fn show_degrees(low: Celsius, high: Celsius) -> Text {
  from = if low == high { "" } else { "{temperature.show(low)} to " }
  "{from}{temperature.show(high)} C"
}

fn show_basis(basis: Basis) -> Text {
  match basis {
    :no_piece => "nothing logged"
    :no_reading(piece) => "piece {piece}, no reading"
    :readings(piece, coldest, warmest) => "piece {piece}, {show_degrees(coldest, warmest)}"
  }
}

// The numbers that the report ends with, in seconds.
data Figures {
  in_range: Size,
  out_of_range: Size,
  unknown: Size,
  period: Size,
  at_least: Size,
  at_most: Size,
}

// Whether these are the figures that the readings give, over every placement of the pieces.
spec fn Figures.are_true_of(self, found: Review) -> Bool {
  (logged, placed, setup) = (found.log.pieces, found.placement, found.setup)
  review.is_least_read(@in_range, :in_range, logged, placed, setup)
    and review.is_least_read(@out_of_range, :out_of_range, logged, placed, setup)
    and @period == setup.period.to - setup.period.from
    and @in_range + @out_of_range + @unknown == @period
    and @at_least == @out_of_range
    and @at_most == @period - @in_range
}

// The harm that rounding mustn't do: wherever the pieces really were, these figures claim no time
// that wasn't read, and the worst case has room for all that wasn't read as cold. They add up, and
// writing them rounds them no further.
spec fn Figures.are_safe_to_show(self, found: Review, unit: Unit) -> Bool {
  (logged, setup) = (found.log.pieces, found.setup)
  (every starts: [Int] {
    cold = review.seconds_read(logged, starts, setup, :in_range)
    warm = review.seconds_read(logged, starts, setup, :out_of_range)
    if order.allows(found.placement.bounds, starts) {
      @in_range <= cold
        and @out_of_range <= warm
        and @at_least <= warm
        and @at_most >= setup.period.to - setup.period.from - cold
    }
  })
    and @in_range + @out_of_range + @unknown == @period
    and @are_whole(unit)
}

spec fn Figures.are_whole(self, unit: Unit) -> Bool {
  @in_range % unit.step == 0
    and @out_of_range % unit.step == 0
    and @unknown % unit.step == 0
    and @period % unit.step == 0
    and @at_least % unit.step == 0
    and @at_most % unit.step == 0
}

fn summary(review: Review) -> Text {
  totals = review.totals
  figures = Figures {
    in_range: totals.in_range,
    out_of_range: totals.out_of_range,
    unknown: totals.unknown,
    period: review.setup.period.length(),
    at_least: totals.least_outside(),
    at_most: totals.greatest_outside(),
  }

  show_figures(figures, review.setup.unit)
}

// Rounding each figure to the nearest would overstate what was read, narrow the bounds and spoil
// the sum. So the bounds go outward, and the unknown time and the period follow from them.
fn Figures.rounded(self, unit: Unit) -> Figures {
  require @at_least == @out_of_range, @at_most == @out_of_range + @unknown
  require @period == @in_range + @at_most
  claim if unit == :minutes { result == self }
  claim result.are_whole(unit)
  claim result.in_range + result.out_of_range + result.unknown == result.period
  claim result.at_least == result.out_of_range and result.at_most == result.period - result.in_range
  claim 0 <= @in_range - result.in_range < 360
  claim 0 <= @at_least - result.at_least < 360
  claim 0 <= result.at_most - @at_most < 360
  claim 0 <= result.unknown - @unknown < 720
  claim -360 < result.period - @period < 360

  in_range = unit.round_down(@in_range)
  (at_least, at_most) = (unit.round_down(@at_least), unit.round_up(@at_most))
  Figures {
    in_range,
    out_of_range: at_least,
    unknown: at_most - at_least,
    period: in_range + at_most,
    at_least,
    at_most,
  }
}

fn show_figures(exact: Figures, unit: Unit) -> Text { show_rounded(exact.rounded(unit), unit) }

fn show_rounded(figures: Figures, unit: Unit) -> Text {
  table_text = unicode.format_table(
    [
      ["In range", unit.show(figures.in_range)],
      ["Out of range", unit.show(figures.out_of_range)],
      ["Unknown", unit.show(figures.unknown)],
      ["Period", unit.show(figures.period)],
    ],
    [:left, :right],
  )

  (least, greatest) = (unit.show(figures.at_least), unit.show(figures.at_most))
  "{table_text}\nTime outside the range: at least {least}, at most {greatest}\n"
}

fn alarm_section(review: Review, alarm: Alarm) -> Text {
  listed = spells.of(review, alarm)
  title = "{show_alarm(alarm, review.setup.unit)}: {spells.worst_verdict(listed).label}\n"
  if listed.is_empty() { return title }

  var rows: List<List<Text>> = [["Earliest start", "Latest end", "Lasts", "Verdict", "Seen"]]
  for spell in listed {
    seen = spell.seen.map(celsius => show_degrees(celsius, celsius)) else "nothing"
    rows.push([
      show(spell.earliest_start),
      show(spell.latest_end),
      review.setup.unit.show_bounds(spell.least, spell.greatest),
      spell.verdict.label,
      seen + outside_mark(review.setup.period, spell.earliest_start, spell.latest_end),
    ])
  }

  title + unicode.format_table(rows, [:left, :left, :right])
}

fn show_alarm(alarm: Alarm, unit: Unit) -> Text {
  (limit, length) = (temperature.show(alarm.limit), unit.show(alarm.length))
  match alarm.kind {
    :heat => "Heat alarm (above {limit} C for {length})"
    :freeze => "Freeze alarm ({limit} C or below for {length})"
  }
}

fn rejected_lines(review: Review) -> Text {
  titled("Rejected", review.log.rejected.map(remark => "log line {remark.line}: {remark.message}"))
}

fn notes(review: Review) -> Text {
  var lines = review.placement.notes.map(note => "{name_of(note.source)}: {note.message}")

  // A check has no length to add to the totals, but it may be the only sign of a warm outage.
  for check in review.evidence.checks {
    celsius = check.celsius else continue
    is_in_period = review.setup.period.from <= check.time <= review.setup.period.to
    if is_in_period and review.setup.range.state_of(celsius) == :out_of_range {
      seen = "{temperature.show(celsius)} C at {show(check.time)}"
      lines.push("{name_of(:check(check.line))}: {seen} is out of range")
    }
  }

  titled("Notes", lines)
}

fn titled(title: Str, lines: [Text]) -> Text {
  if lines.is_empty() { "" } else { "{title}\n{lines.join("\n")}\n" }
}
