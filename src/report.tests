// Reads the printed report back, and compares it with what really happened in a clinic. Times here
// are in minutes since the log started.
import ./clinic { Clinic, Episode, Event }
import ./options { Setup }
import ./temperature { State }

// A row of the printed timeline. Pieces are numbered from 0, and a gap has none.
data TimelineRow {
  start: Window,
  length: Window,
  state: Text,
  piece: Int?,
  basis: Text,
  may_leave: Bool,
}

fn read_minute(cell: Str) -> Int { (stamps.read_stamp(cell) - clinic.real(0)) / 60 }

// Reads the numbers in "90 min", "0 min to 125 min" and the like.
fn read_numbers(line: Str) -> List<Int> { line.words().filter_map(word => word.to_int()) }

fn section(printed: Str, title: Str) -> List<Text> {
  found = printed.split_text("\n\n").first_where(each => each.starts_with(title))
  (found else panic("no section begins {title}")).lines().map(line => copy line)
}

fn read_row(line: Str) -> TimelineRow {
  cells = line.split_text("  ").map(cell => copy cell.trim()).filter(cell => cell != "")
  lengths = read_numbers(cells[2])
  basis = cells[4].trim_suffix(" (may reach outside the period)")
  TimelineRow {
    start: Window { first: read_minute(cells[0]), last: read_minute(cells[1]) },
    length: Window { first: lengths[0], last: lengths[lengths.size - 1] },
    state: cells[3],
    piece: read_numbers(basis.cut(',').0).first().map(number => number - 1),
    basis,
    may_leave: basis != cells[4],
  }
}

fn state_of(degrees: Int) -> State {
  if 2 <= degrees <= 8 { :in_range } else { :out_of_range }
}

// What the log can tell of each minute, worked out from when its lines were really written.
fn states_by_minute(truth: Clinic, found: Review) -> List<State> {
  var states = List.filled(truth.fridge.size, State.unknown)
  for piece in found.log.pieces {
    for at in 1..piece.readings.size {
      (reading, next) = (piece.readings[at - 1], piece.readings[at])
      if next.line != reading.line + 1 or reading.celsius is none { continue }

      taken = truth.minute_of(reading)
      for minute in taken..min(taken + clinic.interval, truth.minute_of(next)) {
        states[minute] = state_of(truth.fridge[taken])
      }
    }
  }

  states
}

// What the row for a stretch of a piece should give as its basis.
fn expected_basis(truth: Clinic, found: Review, piece: Int, state: Str, span: Window) -> Text {
  degrees = found.log.pieces[piece].readings
    .filter(reading => reading.celsius is not none)
    .map(reading => truth.minute_of(reading))
    .filter(minute => span.has(minute))
    .map(minute => truth.fridge[minute])
    .filter(each => state_of(each).label == state)
  (some(low), some(high)) =
    (degrees.min(), degrees.max()) else return "piece {piece + 1}, no reading"
  if low == high { "piece {piece + 1}, {low} C" } else { "piece {piece + 1}, {low} to {high} C" }
}

// Lays the rows end to end, with each piece where it really was. They have to cover the period in
// order, each within its printed start and length, and give every minute its right state.
fn compare_timeline(truth: Clinic, found: Review, printed: Str, from: Int, to: Int) {
  rows = section(printed, "Earliest start")[1..].map(line => read_row(line))
  states = states_by_minute(truth, found)
  began = found.log.pieces.map(piece => truth.minute_of(piece.first()))
  ended = found.log.pieces.map(piece => truth.minute_of(piece.last()))

  var covered = from, previous_end: Int? = none
  var next_piece = rows.filter_map(row => row.piece).first() else began.count(start => start < from)
  for row in rows {
    var start = 0, end = 0
    if row.piece is some(piece) {
      earliest = (found.placement.bounds[piece].starts.earliest() - clinic.real(0)) / 60
      start = began[piece] + row.start.first - earliest
      end = start + row.length.first
      expect row.length.last == row.length.first and piece >= next_piece - 1
      expect row.basis
        == expected_basis(truth, found, piece, row.state, Window { first: start, last: end })
      next_piece = piece + 1
    } else {
      start = ended.get(next_piece - 1) else from
      end = began.get(next_piece) else to
      expect row.state == "UNKNOWN" and row.basis == "nothing logged"
    }

    expect row.start.has(start) and row.length.has(max(end - start, 0))
    expect start == (previous_end else start) and (row.may_leave or from <= start and end <= to)
    for minute in max(start, from)..min(end, to) {
      expect minute == covered and row.state == states[minute].label
      covered += 1
    }

    previous_end = end
  }

  expect covered == to
}

fn compare_totals(truth: Clinic, found: Review, printed: Str, from: Int, to: Int) {
  [cold, warm, unknown, period] = section(printed, "In range").flat_map(line => read_numbers(line))
    else panic("there should be four totals")
  expect period == to - from and cold + warm + unknown == period
  expect section(printed, "Time outside")
    == ["Time outside the range: at least {warm} min, at most {warm + unknown} min"]

  states = states_by_minute(truth, found)[from..to]
  read_cold = states.count(state => state == :in_range)
  read_warm = states.count(state => state == :out_of_range)
  expect cold <= read_cold and warm <= read_warm

  // No piece can lie outside the whole log, so nothing depends on where they were.
  if period == truth.fridge.size { expect cold == read_cold and warm == read_warm }
}

// `a` and `b` choose a period, which is reviewed as well as the whole log.
fn compare_report(truth: Clinic, a: u8, b: u8) {
  for (from, to) in [truth.period(0, 255), truth.period(a, b)] {
    found = truth.review(from, to)
    printed = text(found)
    compare_timeline(truth, found, printed, from, to)
    compare_totals(truth, found, printed, from, to)
  }
}

test "the printed timeline and totals agree with what really happened" (
  episodes: List<Episode>,
  a: u8,
  b: u8,
) {
  if clinic.after(episodes) is some(truth) { compare_report(truth, a, b) }
}

// Generated histories seldom have many pieces that each lose readings.
test "a long history shows the unknown stretches of every piece" {
  events: [Event; 6] = [
    :miss(2),
    :check_thermometer,
    :tear_next_line,
    :check_clock,
    :check_thermometer,
    :cut(25, true),
  ]
  episodes = List.filled_by(5 * events.size, at => Episode {
    length: 31 + at % 7,
    degrees: at * 5 % 13,
    event: if at == 2 * events.size + 1 { :set_clock } else { events[at % events.size] },
    error: at % 3 - 1,
  })

  truth = clinic.after(episodes) else panic("every reset here leaves a step back")
  compare_report(truth, each(0, 60, 130), each(70, 131, 250))
}

// Reads "1.5" as 90 minutes.
fn read_hours(word: Str) -> Int {
  (whole, some(tenth)) = word.cut('.') else panic("no decimal: {word}")
  expect tenth.size == 1
  6 * ("{whole}{tenth}".parse_digits(10) else panic("not a length: {word}"))
}

// The two lines have to have the same words, apart from their lengths.
fn compare_line(exact: Str, rounded: Str) {
  (words, others) = (exact.words().list(), rounded.words().list())
  expect words.size == others.size
  for at, word in words {
    if words.get(at + 1) is not some("min" | "min," | "min):") {
      expect others[at] == if word is "min" | "min," | "min):" { "h{word[3..]}" } else { word }
      continue
    }

    excess = read_hours(others[at]) - (word.to_int() else panic("not a length: {word}"))
    is_read = exact.starts_with("Out of range") or exact.lower_ascii().contains("in range")
    if is_read or words[at - 1] == "least" or words.get(at + 2) is some("to" | "or") {
      expect -6 < excess <= 0
    } else if words[at - 1] is "most" | "to" {
      expect 0 <= excess < 6
    } else if words[0] == "Unknown" {
      expect 0 <= excess < 12
    } else if words[0] == "Period" {
      expect -6 < excess < 6
    } else {
      expect -3 < excess <= 3
    }
  }
}

test "hours change only the lengths, keep every bound and add up" (
  episodes: List<Episode>,
  a: u8,
  b: u8,
) {
  truth = clinic.after(episodes) else return
  (from, to) = each(truth.period(0, 255), truth.period(a, b))
  found = truth.review(from, to)
  setup = Setup {
    ..found.setup,
    alarms: [
      Alarm { kind: :heat, limit: 8, length: 50 * 60 },
      Alarm { kind: :freeze, limit: 1, length: 20 * 60 },
    ],
  }

  exact = text(Review(setup, found.log, found.evidence))
  rounded = text(Review(Setup { ..setup, unit: :hours }, found.log, found.evidence))
  lines = rounded.lines()
  expect lines.size == exact.lines().size
  for at, line in exact.lines() { compare_line(line, lines[at]) }

  totals =
    section(rounded, "In range").map(line => { read_hours(line.words().list().last_items(2)[0]) })
  expect totals[0] + totals[1] + totals[2] == totals[3]
}
