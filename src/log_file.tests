import ./stamps

// The factory date is 2000-01-01, and the log ran through March 2026.
const logger = Logger {
  factory: 946_684_800,
  started: 1_772_323_200,
  downloaded: 1_775_001_600,
  interval: 600,
}

fn lines_by_piece(log: LogFile) -> List<List<Int>> {
  log.pieces.map(piece => piece.readings.map(reading => reading.line))
}

test "a spreadsheet's export is read in the logger's own format" {
  text = "\u{feff}n,temperature,time\r\n1, 4.5 ,\"02/03/26 10:00\"\r\n\r\n2,9,01/01/00 00:00"
  log = parse(text, "%d/%m/%y %H:%M", logger)
  expect lines_by_piece(log) == [[2], [4]] and log.rejected.is_empty()
  expect log.pieces[0].first() == Reading { line: 2, stamp: 1_772_445_600, celsius: 4.5 }
}

test "a bad line is rejected, and spoils no other" {
  bad = each(
    concat(["2026-02-30 10:10,5"]),
    concat(["2031-03-02 10:10,5"]),
    concat(["2026-03-02 10:00,5"]),
    concat(["2026-03-02 1"]),
    concat(["\"2026-03"]),
    concat(["2026", [0xff, 0, 0], ",5"]),
  )
  text = concat(["time,temperature\n2026-03-02 10:00,5\n", bad, "\n2026-03-02 10:20,5\n"])
  log = parse(text, none, logger)
  expect lines_by_piece(log) == [[2, 4]] and log.rejected.map(remark => remark.line) == [3]
}

test "a stamp that was torn at the end of its line isn't read as an earlier time" {
  (before, format) = (each("07:00", "07:30"), each(none, some("%F %R")))
  text = "temperature,time\n5,2026-03-02 {before}\n12,2026-03-02 07:4\n9,2000-01-01 00:00\n"
  log = parse(text, format.map(it => copy it), logger)
  expect lines_by_piece(log) == [[2], [4]] and log.rejected.map(remark => remark.line) == [3]
}

test "wherever a line is torn, it's rejected or keeps its minute" {
  (format, stamp) = each(
    ("", "2026-03-12 17:45"),
    ("", "2026-03-12 17:45:30"),
    ("%d/%m/%y %H:%M", "12/3/26 17:45"),
    ("%F %I:%M %p", "2026-03-12 5:45 PM"),
    ("%R %F", "17:45 2026-03-12"),
    ("%R %d/%m/%y", "17:45 12/03/26"),
  )
  (header, line) = each(("time,temperature", "{stamp},5"), ("temperature,time", "5,{stamp}"))
  custom: Text? = if format == "" { none } else { copy format }

  for size in 1..=line.size {
    log = parse("{header}\n{line[..size]}\n", custom, logger)
    match log.pieces.first() {
      some(piece) => expect piece.first().stamp / 60 == 1_773_337_500 / 60
      none => expect size < line.size and log.rejected.size == 1
    }
  }
}

test "a log that doesn't pad its numbers is read, if a comma shows that each stamp is whole" {
  log = parse("time,temperature\n2026-3-2 6:5:0,4\n", none, logger)
  expect log.pieces[0].first().stamp == 1_772_431_500
}

test "a line with no temperature still shows a reset" {
  text = "time,temperature\n2000-01-01 00:10,5\n2000-01-01 00:00,ERR\n2000-01-01 00:20,5\n"
  log = parse(text, none, logger)
  expect lines_by_piece(log) == [[2], [3], [4]]
  expect lines_by_piece(parse(text.replace("00:20", "00:21"), none, logger)) == [[2], [3, 4]]
  expect log.rejected == [Remark { line: 3, message: "the temperature can't be read" }]
}

// Both kinds of clock log this cell, and the reset one both while it's new and later.
fn log_with_temperature(cell: Str) -> LogFile {
  var text = "time,temperature\n2026-03-02 10:00,{cell}\n"
  for tens in 0..6 {
    text.add("2000-01-01 00:{tens}0,{if tens % 3 == 1 { cell } else { "5" }}\n")
  }

  parse(text, none, logger)
}

test "the probe's error code leaves the same log as ERR, however it's written" {
  number = "-{"0".repeat(each(0..3))}127{each("", ".", ".0", ".00", ".0000", ".0000000", "e0")}"
  around = each("", " ", "\"")
  expect log_with_temperature("{around}{number}{around}") == log_with_temperature("ERR")
}

test "every other temperature is believed" (drawn: temperature.Celsius) {
  celsius = each(drawn, -127.0001, -126.9999, -128, 127, 85)
  log = log_with_temperature(temperature.show(celsius))
  expect celsius == -127 or log.rejected.is_empty() and log.pieces[0].first().celsius == celsius
}

test "a torn line that could hide a reset ends the piece" {
  text = "time,temperature\n2000-01-01 00:00,5\n20\n2000-01-01 00:10,5\n20\n2000-01-01 00:30,5\n"
  expect lines_by_piece(parse(text, none, logger)) == [[2], [4], [6]]
  expect lines_by_piece(parse(text.replace("00:30", "00:31"), none, logger)) == [[2], [4, 6]]
}

test "a reset is seen even if the logger is a few seconds slower to start than last time" {
  first = "time,temperature\n2000-01-01 00:00:03,5\n"
  flicker = "{first}2000-01-01 00:00:05,14\n2000-01-01 00:10:04,13\n"
  expect lines_by_piece(parse(flicker, none, logger)) == [[2], [3, 4]]

  missed_and_torn = "{first}20\n2000-01-01 00:20:05,13\n"
  expect lines_by_piece(parse(missed_and_torn, none, logger)) == [[2], [4]]
}

test "a reset is seen even if every line of its first day was rejected" {
  text = "time,temperature\n2000-01-03 00:00,5\n" + "20\n".repeat(144) + "2000-01-02 00:00,5\n"
  expect lines_by_piece(parse(text, none, logger)) == [[2], [147]]
}

// Which line a cut tears. A joined line lost its line end too, so it runs into the new clock's
// first.
type Tear = last_before | first_after | joined

// A reset clock's lines, from `age` seconds after it started.
fn lines_from(age: Int, count: Size, header: Str) -> List<Text> {
  List.filled_by(count, n => {
    stamp = stamps.show(logger.factory + age + n * logger.interval)
    header.replace("time", stamp).replace("temperature", "-1.5") + "\n"
  })
}

test "no piece spans a reset that has a rejected line next to it, however that was torn" {
  (header, tear) = (each("time,temperature", "temperature,time"), each(Tear.all))
  before = lines_from(each(0, 600), each(2, 3), header)
  first_new_line = before.size + if tear == :joined { 1 } else { 2 }

  // The first reading is due within an interval of starting, and may be missed.
  for age in [0, 1, 599, 600, 601, 1199, 1200] {
    lines = before + lines_from(age, 3, header)
    at = if tear == :first_after { before.size } else { before.size - 1 }
    for size in 1..lines[at].size {
      torn = lines[at][..size] + if tear == :joined { "" } else { "\n" }
      log = parse("{header}\n{lines[..at].join("")}{torn}{lines[at + 1..].join("")}", none, logger)
      expect log.rejected.is_empty()
        or log.pieces.all(piece => not (piece.first().line < first_new_line <= piece.last().line))
    }
  }
}

test "a rejected line splits a clock's run only as long as the clock may be new" {
  // Two temperatures, and how many lines with no stamp lie between them.
  (previous, lost, own) = each(("ERR", 0, "5"), ("5", 0, "ERR"), ("5", 1, "5"), ("ERR", 3, "ERR"))
  excess = each(-1, 0, 1)
  stamp = stamps.show(logger.factory + (2 + lost) * logger.interval + excess)
  text = "time,temperature\n2000-01-01 00:00,{previous}\n{"20\n".repeat(lost)}{stamp},{own}\n"
  expect parse(text, none, logger).pieces.size == if excess > 0 { 1 } else { 2 }
}

test "a log is refused if it has no header, or goes back without a reset" {
  expect parse(each("", "2026-03-02 10:00,5\n", "time\n1\n"), none, logger) fails Remark {
    line: 1,
    ..,
  }

  expect parse(
    "time,temperature\n2026-03-02 10:00,5\n2026-03-02 09:00,5\n",
    none,
    logger,
  ) fails Remark { line: 3, .. }
}

test "every line of a damaged log is kept or reported" (position: u8, byte: u8) {
  var body = copy "2026-03-02 10:00,5\n2000-01-01 00:00,9.5\n2000-01-01 00:10,7\n".bytes
  body[Int(position) % body.size] = byte
  log = parse(concat(["time,temperature\n", body]), none, logger)

  for index, text in body.split('\n').list() {
    line = index + 2  // The header is line 1.
    is_kept = lines_by_piece(log).any(lines => lines.has(line))
    expect text.trim().is_empty() or is_kept or log.rejected.any(remark => remark.line == line)
  }
}
