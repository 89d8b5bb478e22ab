// Reads and writes dates with times. stamps.c does the reading, with glibc's strptime and timegm.
import time

// What a clock shows, in seconds since it showed 1970-01-01 00:00, for the years 0 to 9999. It has
// no time zone: Kenya's clocks never change, so the difference of two stamps is the time between.
pub type Stamp = Int where -62_167_219_200 <= it <= 253_402_300_799

pub port Calendar {
  // Returns none unless all of `text` matches `format`, and names a date and a time that exist.
  parse(text: Str, format: Str) readonly -> Stamp?
}

// Reads a stamp such as "2026-03-01 08:30", which may have seconds too.
pub fn parse_standard(text: Str) -> Stamp? {
  // strptime would take 02-03-26 for a day in the year 2.
  if text.trim_start().find('-') != 4 { return none }

  Calendar.parse(text, if text.count(":") == 2 { "%Y-%m-%d %H:%M:%S" } else { "%Y-%m-%d %H:%M" })
}

// `format` is strptime's, or none for the standard one.
pub fn parse(text: Str, format: Text?) -> Stamp? {
  if format is some(custom) { Calendar.parse(text, custom) } else { parse_standard(text) }
}

// Writes a stamp as `parse_standard` reads it, with seconds only if it has some.
pub fn show(stamp: Stamp) -> Text {
  moment = Moment.from_seconds(stamp)
  clock = time.time_of_day(moment)
  seconds = if clock.second == 0 { "" } else { ":{clock.second.zero_pad(2)}" }
  "{time.date(moment)} {clock.hour.zero_pad(2)}:{clock.minute.zero_pad(2)}{seconds}"
}

// The letter of each of a format's directives, such as the H of %H or of %_2H.
fn directives(format: Str) -> List<u8> {
  modifiers = ascii_set("_-^#EO0123456789")
  without_escapes = format.replace("%%", "")
  without_escapes.split('%').list()[1..].filter_map(rest => rest.get(rest.skip(0, modifiers)))
}

// strptime reads a zone that timegm then ignores, and reads %s in the computer's own zone.
pub fn names_time_zone(format: Str) -> Bool {
  directives(format).any(letter => letter is 'z' | 'Z' | 's')
}

// strptime drops PM from a 24-hour hour, and takes a 12-hour hour by itself for the morning.
pub fn ignores_am_or_pm(format: Str) -> Bool {
  letters = directives(format)
  if letters.has('p') {
    letters.any(letter => letter is 'H' | 'k' | 'R' | 'T' | 'X' | 'c')
  } else {
    letters.any(letter => letter is 'I' | 'l') and not letters.has('r')
  }
}
