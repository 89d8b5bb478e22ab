const heat = Alarm { kind: :heat, limit: 8, length: 600 }
const freeze = Alarm { kind: :freeze, limit: -0.5, length: 60 }

test "the heat limit itself is clear, and the freeze limit itself is past" {
  expect not heat.is_past(8) and heat.is_past(8.0001) and not heat.is_past(-20)
  expect freeze.is_past(-0.5) and not freeze.is_past(-0.4999) and not freeze.is_past(30)
  expect heat.clear_range() == SafeRange { low: -273.15, high: 8 }
  expect freeze.clear_range() == SafeRange { low: -0.4999, high: 500 }
}

test "the worst temperature is the furthest past the limit" {
  expect heat.worst([9, -3, none, 12, 5]) == 12 and freeze.worst([-1, 12, -3, 5]) == -3
  expect heat.worst([8, -3]) is none and freeze.worst([0, 12]) is none and heat.worst([]) is none
}

test "a spell as long as the alarm reaches it" {
  expect heat.verdict(600, 600, 9) == :certain and heat.verdict(600, none, 9) == :certain
  expect heat.verdict(599, 600, 9) == :possible and heat.verdict(0, none, 9) == :possible
  expect heat.verdict(0, 600, none) == :unknown
  expect heat.verdict(599, 599, 9) == :ruled_out and heat.verdict(0, 599, none) == :ruled_out
}
