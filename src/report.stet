// Writes a review for people to read.
import unicode
import ./placement { Source }
import ./review { Review }
import ./stamps { show, show_minutes }
import ./temperature

pub fn text(review: Review) -> Text {
  sections = [heading(review), summary(review), rejected_lines(review), notes(review)]
  sections.filter(section => not section.is_empty()).join("\n")
}

pub fn name_of(source: Source) -> Text {
  match source {
    :outage(line) => "outages line {line}"
    :check(line) => "checks line {line}"
  }
}

fn heading(review: Review) -> Text {
  (period, range) = (review.setup.period, review.setup.range)
  "Period reviewed: {show(period.from)} to {show(period.to)}\n"
    + "Safe range: {temperature.show(range.low)} to {temperature.show(range.high)} C\n"
}

fn summary(review: Review) -> Text {
  totals = review.totals
  table_text = unicode.format_table(
    [
      ["In range", show_minutes(totals.in_range)],
      ["Out of range", show_minutes(totals.out_of_range)],
      ["Unknown", show_minutes(totals.unknown)],
      ["Period", show_minutes(review.setup.period.length())],
    ],
    [:left, :right],
  )

  least = show_minutes(totals.least_outside())
  greatest = show_minutes(totals.greatest_outside())
  "{table_text}\nTime outside the range: at least {least}, at most {greatest}\n"
}

fn rejected_lines(review: Review) -> Text {
  titled("Rejected", review.log.rejected.map(remark => "log line {remark.line}: {remark.message}"))
}

fn notes(review: Review) -> Text {
  var lines = review.placement.notes.map(note => "{name_of(note.source)}: {note.message}")

  // A check has no length to add to the totals, but it may be the only sign of a warm outage.
  for check in review.evidence.checks {
    celsius = check.celsius else continue
    is_in_period = review.setup.period.from <= check.time <= review.setup.period.to
    if is_in_period and review.setup.range.state_of(celsius) == :out_of_range {
      seen = "{temperature.show(celsius)} C at {show(check.time)}"
      lines.push("{name_of(:check(check.line))}: {seen} is out of range")
    }
  }

  titled("Notes", lines)
}

fn titled(title: Str, lines: [Text]) -> Text {
  if lines.is_empty() { "" } else { "{title}\n{lines.join("\n")}\n" }
}
