test "minutes keep their seconds" {
  expect Unit.minutes.show(5400) == "90 min" and Unit.minutes.show(61) == "1 min 1 s"
  expect Unit.minutes.show_bounds(59, 61) == "0 min 59 s to 1 min 1 s"
  expect Unit.minutes.show_bounds(61, none) == "1 min 1 s or more"
}

test "hours have one decimal, and no separator" {
  (minutes, written) = each((0, "0.0 h"), (90, "1.5 h"), (600, "10.0 h"), (90 * 1440, "2160.0 h"))
  expect Unit.hours.show(60 * minutes) == written
}

test "an exact length goes to the nearest tenth, and a half goes up" {
  (seconds, written) = each(
    (179, "0.0 h"),
    (180, "0.1 h"),
    (540, "0.2 h"),
    (900, "0.3 h"),
    (3419, "0.9 h"),
    (3420, "1.0 h"),
  )
  expect Unit.hours.show(seconds) == written and Unit.hours.show_bounds(seconds, seconds) == written
}

test "bounds are rounded outward, and never become one figure" {
  expect Unit.hours.show_bounds(198 * 60, 222 * 60) == "3.3 h to 3.7 h"
  expect Unit.hours.show_bounds(359, 361) == "0.0 h to 0.2 h"
  expect Unit.hours.show_bounds(0, 1) == "0.0 h to 0.1 h"
  expect Unit.hours.show_bounds(3599, none) == "0.9 h or more"
}
