// Writes every reading with its real time, for a spreadsheet.
import ./pieces { Piece, Reading }
import ./review { Review }
import ./stamps { show }
import ./temperature
import ./windows { Window, Windows }

const header = "line,piece,logger_clock,earliest,latest,temperature\n"

pub fn csv(review: Review) -> Text {
  // Every reading gets one line, in the log's order.
  claim result.bytes == header.bytes + lines_before(review, review.log.pieces.size)

  // Any two lines of a piece are as far apart as their stamps, in both columns of real times.
  claim before line_for(number, reading, real) {
    every line_for(earlier_number, earlier, earlier_real) returned _ {
      if earlier_number == number {
        real.first - earlier_real.first == reading.stamp - earlier.stamp
          and real.last - earlier_real.last == reading.stamp - earlier.stamp
      }
    }
  }

  var text = copy header
  for at, piece in review.log.pieces {
    invariant text.bytes == header.bytes + lines_before(review, at)
    invariant every line_for(number, _, _) returned _ { number <= at }

    starts = review.placement.bounds[at].starts
    start = starts.hull()
    for index, reading in piece.readings {
      invariant text.bytes
        == header.bytes
          + lines_before(review, at)
          + lines_of(at + 1, piece, starts, piece.readings[..index])
      invariant every line_for(number, done, real) returned _ {
        number <= at or number == at + 1 and is_real_time(real, done, piece, starts)
      }

      text.add(line_for(at + 1, reading, start.plus(piece.offset(reading.stamp))))
    }
  }

  text
}

spec fn is_real_time(real: Window, reading: Reading, piece: Piece, starts: Windows) -> Bool {
  real.first - starts.lowest() == reading.stamp - piece.readings[0].stamp
    and real.last - starts.highest() == reading.stamp - piece.readings[0].stamp
}

spec fn lines_before(review: Review, count: Int) -> [u8] {
  range_list(0, count)
    .flat_map(at => match (review.log.pieces.get(at), review.placement.bounds.get(at)) {
      (some(piece), some(bound)) => lines_of(at + 1, piece, bound.starts, piece.readings)
      else => []
    })
}

spec fn lines_of(number: Int, piece: Piece, starts: Windows, readings: [Reading]) -> [u8] {
  readings.flat_map(reading => expected_line(number, piece, starts, reading)?.bytes else [])
}

// Only claims call this. To them it's none if it would panic.
fn expected_line(number: Int, piece: Piece, starts: Windows, reading: Reading) -> Text? {
  offset = reading.stamp - piece.readings[0].stamp
  line_for(number, reading, Window {
    first: starts.earliest() + offset,
    last: starts.latest() + offset,
  })
}

// No cell needs quotes, since each is a number or a stamp.
fn line_for(number: Int, reading: Reading, real: Window) -> Text {
  times = "{show(reading.stamp)},{show(real.first)},{show(real.last)}"
  celsius = reading.celsius.map(temperature.show) else ""
  "{reading.line},{number},{times},{celsius}\n"
}
