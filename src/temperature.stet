// Temperatures, and the clinic's range for them.

// Four places hold the sixteenths of a degree that digital sensors report. A number outside these
// bounds is a sensor's error code, such as -999 or 9999.
pub type Degrees = Decimal(4)
pub type Celsius = Degrees where -273.15 <= it <= 500

pub fn parse(text: Str) -> Celsius? { Celsius.of(try Degrees.read(text)) }

pub fn show(celsius: Celsius) -> Text { celsius.text().without_trailing_zeros() }

// Both ends are in range.
pub data SafeRange { low: Celsius, high: Celsius }

pub table State | label: Str {
  in_range      | "in range"
  out_of_range  | "OUT OF RANGE"
  unknown       | "UNKNOWN"
}

pub fn SafeRange.state_of(self, celsius: Celsius?) -> State {
  claim (result == :in_range) == (celsius is some(known) and @low <= known <= @high)
  claim (result == :unknown) == (celsius is none)

  degrees = celsius else return :unknown
  if degrees < @low or degrees > @high { :out_of_range } else { :in_range }
}

test "a temperature is read exactly, or not at all" {
  expect parse("4.0625") == 4.0625 and parse("-0.5") == -0.5
  expect parse(each("", "ERR", "NaN", "-999", "9999", "8.00001")) is none
}

test "the range includes its ends, and freezing is outside it" {
  range = SafeRange { low: 2, high: 8 }
  expect range.state_of(parse(each("2", "8"))) == :in_range
  expect range.state_of(parse(each("-1", "1.9999", "8.0001"))) == :out_of_range
}
