// Reads the logger's file.
import ./pieces { Logger, Piece, Reading }
import ./rows { Remark, Row }
import ./stamps { Calendar }
import ./temperature

pub data LogFile { pieces: List<Piece> = [], rejected: List<Remark> = [] }

// How many rejected lines lie outside every piece. Each may have been a reading at a piece's end.
pub fn LogFile.lost_at_ends(self) -> Int {
  @rejected.count(remark => {
    not @pieces.any(piece => piece.first().line <= remark.line <= piece.last().line)
  })
}

fn parse_reading(row: Row, format: Text?, lost_before: Size) -> Reading {
  cells = row.cells()
  parsed = match format {
    some(custom) => Calendar.parse(cells[0], custom)
    none => stamps.parse_standard(cells[0])
  }

  stamp = parsed else fail row.remark("the stamp is impossible, or not in the log's format")
  Reading { line: row.line, stamp, celsius: temperature.parse(cells[1]), lost_before }
}

// `format` is strptime's, or none for the standard one. A bad line is rejected by itself.
pub fn parse(contents: [u8], format: Text?, logger: Logger) -> LogFile {
  var log = LogFile {}, after_last_kept = 0
  for at, row in rows.read(contents, ["time", "temperature"]) {
    reading = parse_reading(row, format, at - after_last_kept) catch remark {
      log.rejected.push(remark)
      continue
    }

    pieces.add_reading(edit log.pieces, reading, logger) catch refusal {
      // Nothing says whether this line is wrong or those before it, so neither can be trusted.
      if refusal == :backward { fail row.remark(refusal.message) }
      log.rejected.push(row.remark(refusal.message))
      continue
    }

    after_last_kept = at + 1
    if reading.celsius is none {
      log.rejected.push(row.remark("the temperature can't be read"))
    }
  }

  log
}
