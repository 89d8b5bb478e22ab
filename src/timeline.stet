// Lays the pieces' stretches, and the gaps around the pieces, along the real timeline.
import ./pieces { Piece }
import ./review { Review }
import ./stretches { Stretch }
import ./temperature { Celsius, SafeRange, State }
import ./windows { Window }

// Pieces are numbered from 1.
pub type Basis =
  | no_piece
  | no_reading(piece: Int)
  | readings(piece: Int, coldest: Celsius, warmest: Celsius)

// Each window runs from the least that its value can be to the most.
pub data Entry { start: Window, end: Window, length: Window, state: State, basis: Basis }

// Returns the entries that may touch the period, in order. They aren't cut at its ends.
pub fn of(review: Review) -> List<Entry> {
  period = review.setup.period
  var entries = List<Entry>(), previous_end = Window { first: period.from, last: period.from }
  for at, piece in review.log.pieces {
    start = review.placement.bounds[at].starts.hull()
    add_gap(edit entries, previous_end, start)
    for stretch in review.stretches[at] {
      length = stretch.to - stretch.from
      entries.push(Entry {
        start: start.plus(piece.offset(stretch.from)),
        end: start.plus(piece.offset(stretch.to)),
        length: Window { first: length, last: length },
        state: stretch.state,
        basis: basis_of(stretch, piece, at + 1, review.setup.range),
      })
    }

    previous_end = start.plus(piece.length())
  }

  add_gap(edit entries, previous_end, Window { first: period.to, last: period.to })
  entries.retain(entry => period.touches(entry.start.first, entry.end.last))
  entries
}

fn add_gap(edit entries: List<Entry>, start: Window, end: Window) {
  if end.last <= start.first { return }

  length = Window { first: max(end.first - start.last, 0), last: end.last - start.first }
  entries.push(Entry { start, end, length, state: :unknown, basis: :no_piece })
}

fn basis_of(stretch: Stretch, piece: Piece, number: Int, range: SafeRange) -> Basis {
  degrees = piece.readings_between(piece.offset(stretch.from), piece.offset(stretch.to))
    .filter_map(reading => reading.celsius)
    .filter(celsius => range.state_of(celsius) == stretch.state)
  (some(coldest), some(warmest)) = (degrees.min(), degrees.max()) else return :no_reading(number)
  :readings(number, coldest, warmest)
}
