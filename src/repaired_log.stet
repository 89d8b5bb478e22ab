// Writes every reading with its real time, for a spreadsheet.
import ./review { Review }
import ./stamps { show }
import ./temperature

// No cell needs quotes, since each is a number or a stamp.
pub fn csv(review: Review) -> Text {
  var text = "line,piece,logger_clock,earliest,latest,temperature\n"
  for at, piece in review.log.pieces {
    start = review.placement.bounds[at].starts.hull()
    for reading in piece.readings {
      real = start.plus(piece.offset(reading.stamp))
      times = "{show(reading.stamp)},{show(real.first)},{show(real.last)}"
      celsius = reading.celsius.map(temperature.show) else ""
      text.add("{reading.line},{at + 1},{times},{celsius}\n")
    }
  }

  text
}
