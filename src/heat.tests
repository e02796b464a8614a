const model = Model { limit: 3000, cooling: 25 }

expect model.after_sending(0, 100, 10s) == 750_000
expect model.after_resting(750_000, 10s) == 500_000
expect model.after_resting(750_000, 24h) == 0

test "low power lets the transmitter cool while it sends" {
  expect model.after_sending(750_000, 5, 10s) == 550_000
}

test "a transmitter that's stuck on levels off at twice the limit" {
  expect model.after_sending(0, 100, forever) == 6_000_000
}

test "a turn may reach the limit, but not pass it" {
  expect model.allows(0, 100, 40s)
  expect not model.allows(1, 100, 40s)
  expect model.rest_needed(0, 100, 40_001ms) is none
}

test "nothing is sent while the transmitter is over its limit" {
  expect not model.allows(3_000_001, 1, 10s)
}

test "the rest that's asked for is just enough" (joules: u16, power: u8, seconds: u8) {
  heat = Int(joules) * 1000
  watts = Int(power) + 1
  time = Duration.from_seconds(seconds)
  rest = model.rest_needed(heat, watts, time) else {
    expect not model.allows(0, watts, time)
    return
  }

  expect model.allows(model.after_resting(heat, rest), watts, time)
  if rest > 0s {
    expect not model.allows(model.after_resting(heat, rest - 1ms), watts, time)
  }
}
