// A slow model for tests.

// Lists every way to put pieces of these lengths in order, from time 0 to `end`.
pub fn list(lengths: [Int], end: Int, may_start: fn(Int, Int) -> Bool) -> List<List<Int>> {
  var placements: List<List<Int>> = [[]]
  for piece, length in lengths {
    var longer = List<List<Int>>()
    for starts in placements {
      free_from = if piece == 0 { 0 } else { starts[piece - 1] + lengths[piece - 1] }
      for start in free_from..=end - length {
        if may_start(piece, start) { longer.push(starts + [start]) }
      }
    }

    placements = longer
  }

  placements
}
