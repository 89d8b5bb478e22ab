import ./clinic { Episode }

test "the printed readings hold their true times, in order and with their true spacing" (
  episodes: List<Episode>,
) {
  truth = clinic.after(episodes) else return
  printed = csv(truth.review(0, truth.fridge.size))
  rows = printed.lines()[1..].map(line => line.split(',').list())

  // Every line that wasn't torn is there, as it was written.
  whole = truth.log.lines()[1..].filter(line => line.has(','))
  expect rows.map(cells => "{cells[2]},{cells[5]}") == whole.map(line => copy line)

  var previous: (Text, Int, Window)? = none
  for cells in rows {
    line = cells[0].to_int() else panic("not a line number")
    taken = clinic.real(truth.line_times[line - 2])
    real = Window { first: stamps.read_stamp(cells[3]), last: stamps.read_stamp(cells[4]) }
    expect real.has(taken)

    if previous is some((piece, earlier_taken, earlier)) {
      expect earlier.first <= real.first and earlier.last <= real.last
      if piece == cells[1] { expect real == earlier.plus(taken - earlier_taken) }
    }

    previous = (copy cells[1], taken, real)
  }
}
