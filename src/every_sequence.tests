// For tests that try all the short histories that a few steps can make.

// Lists every sequence of `length` of these steps, in which a step may come more than once.
pub fn list<T: Copy>(steps: [T], length: Size) -> List<List<T>> {
  var sequences: List<List<T>> = [[]]
  for _ in 0..length {
    sequences = sequences.flat_map(sequence => steps.map(step => sequence + [step]))
  }

  sequences
}

expect list([1, 2], 2) == [[1, 1], [1, 2], [2, 1], [2, 2]]
