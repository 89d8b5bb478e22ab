type Time = Int where -2 <= it <= 22

test "windows agree with a plain list of times, and stay in order" (
  cuts: List<(Time, Time)>,
  first: Time,
  last: Time,
) {
  var windows = Windows.between(0, 20), model = List.filled_by(21, time => time)
  for (from, to) in cuts {
    windows = windows.without(from, to)
    model.retain(time => time < from or time > to)
  }

  windows = windows.within(first, last)
  model.retain(time => first <= time <= last)

  var times = List<Int>()
  for window in windows.all {
    for time in window.first..=window.last { times.push(time) }
  }

  expect times == model
  if not model.is_empty() {
    expect windows.earliest() == model.first() and windows.latest() == model.last()
  }
}
