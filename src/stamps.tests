// These tests call the real C code.

// For other tests, to read a time that has to exist.
pub fn read_stamp(text: Str) -> Stamp { parse_standard(text) else panic("not a time: {text}") }

expect parse_standard("2000-01-01 00:00") == 946_684_800
expect parse_standard("2024-02-29 23:59:59") == 1_709_251_199
expect Calendar.parse("01/02/00 12:30 AM", "%d/%m/%y %I:%M %p") == 949_365_000

// timegm also returns -1 for a failure.
expect parse_standard("1969-12-31 23:59:59") == -1

test "a stamp that doesn't exist, or isn't whole, is rejected" {
  text = each(
    "2026-02-30 10:00",
    "2026-02-29 10:00",
    "2100-02-29 10:00",
    "2026-04-31 10:00",
    "2026-13-01 10:00",
    "2026-03-00 10:00",
    "2026-03-01 24:00",
    "2026-03-01 10:60",
    "2026-03-01 10:00:60",
    "2026-03-01 10:00:61",
    "2026-03-01",
    "2026-03-01 10:00 x",
    "2026-03-01 10:00\0x",
    "",
  )
  expect parse_standard(text) is none
}

test "a format has to give the whole date, the hour and the minute" {
  expect Calendar.parse("03-01 10:00", "%m-%d %H:%M") is none
  expect Calendar.parse("2026 01 10:00", "%Y %d %H:%M") is none
  expect Calendar.parse("2026-03 10:00", "%Y-%m %H:%M") is none
  expect Calendar.parse("2026-03-01 10", each("%F %H", "%F %M")) is none
}

test "glibc reads back what Stet's calendar writes" (stamp: Stamp) {
  expect parse_standard(show(stamp)) == stamp
}

test "a date is only read if it begins with its year in full" (stamp: Stamp) {
  (date, some(clock)) = show(stamp).cut(' ') else panic("a stamp has a date and a time")
  [year, month, day] = date.split('-').list() else panic("a date has three parts")
  short = year[each(1..=3)..]
  for written in ["{short}-{month}-{day}", "{day}-{month}-{short}", "{day}-{month}-{year}"] {
    expect parse_standard("{written} {clock}") is none
  }
}

test "glibc and Stet's calendar agree on which days exist" {
  year = each(1900, 2000, 2024, 2026)
  for month in 0..=13 {
    for day in 0..=32 {
      expected = time.Date.of(year, month, day).map(date => date.start_of_day().seconds())
      expect parse_standard("{year}-{month}-{day} 00:00") == expected
    }
  }
}

test "a time zone is found in a format, however it's written" {
  expect names_time_zone(each("%F %T%z", "%F %R %Z", "%s", "%_10s", "%%%z"))
  expect not names_time_zone(each("", "%FT%TZ", "%F %H:%M:%S", "%%s", "%"))
}
