// Reads the logger's file.
//
// A line is rejected if its stamp or its temperature can't be used, and it's also lost if it gave
// no usable stamp. So a line with ERR for its temperature isn't lost, and stays in its piece.
import ./pieces { Logger, Piece, Reading, Rejection, StepBack }
import ./rows { Remark, Row }
import ./temperature { Celsius }

// What the probe logs when its wire is loose.
const probe_error: Celsius = -127

pub data LogFile {
  pieces: List<Piece> = [],
  rejected: List<Remark> = [],
  longest_loss: Size = 0,  // The most lines in a row that were lost.
}

fn parse_logged_temperature(cell: Str) -> Celsius? {
  celsius = try temperature.parse(cell)
  if celsius == probe_error { none } else { celsius }
}

fn parse_reading(row: Row, format: Text?, lost_before: Size) -> Reading {
  stamp = row.parse_stamp(0, format)
    else fail row.remark("the stamp is impossible, or not in the log's format")
  Reading { line: row.line, stamp, celsius: parse_logged_temperature(row.cells()[1]), lost_before }
}

// `format` is strptime's, or none for the standard one. A bad line is rejected by itself.
pub fn parse(contents: [u8], format: Text?, logger: Logger) -> LogFile {
  var log = LogFile {}, lost = 0
  for row in rows.read(contents, ["time", "temperature"]) {
    lost = if log.add_row(row, format, logger, lost) { 0 } else { lost + 1 }
    log.longest_loss = max(log.longest_loss, lost)
  }

  log
}

// Returns whether the row gave a usable stamp. If it didn't, it's lost.
fn LogFile.add_row(edit self, row: Row, format: Text?, logger: Logger, lost_before: Size) -> Bool {
  reading = parse_reading(row, format, lost_before) catch remark {
    @rejected.push(remark)
    return false
  }

  pieces.add_reading(edit @pieces, reading, logger) catch e {
    match e {
      Rejection(rejection) => @rejected.push(row.remark(rejection.message))
      StepBack(_) =>
        fail row.remark("the clock goes back, but not to its factory date (see --factory)")
    }

    return false
  }

  if reading.celsius is none { @rejected.push(row.remark("the temperature can't be read")) }
  true
}
