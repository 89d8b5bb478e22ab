type Time = Int where -2 <= it <= 22

test "windows agree with a plain list of times, and stay in order" (
  cuts: List<(Time, Time)>,
  first: Time,
  last: Time,
) {
  var uncut = Windows.between(0, 20), model = List.filled_by(21, time => time)
  for (from, to) in cuts {
    uncut = uncut.without(Windows.between(from, to))
    model.retain(time => time < from or time > to)
  }

  // Taking away all that was cut, at once, has to give the same.
  expect Windows.between(0, 20).without(Windows.between(0, 20).without(uncut)) == uncut

  windows = uncut.within(first, last)
  model.retain(time => first <= time <= last)

  var times = List<Int>()
  for window in windows.all {
    for time in window.first..=window.last { times.push(time) }
  }

  expect times == model
  if not model.is_empty() {
    expect windows.earliest() == model.first() and windows.latest() == model.last()
  }
}
