const grid = Grid { length: 15s, tolerance: 100ms, stop_allowance: 1s }
const minute = Moment.from_seconds(1_800_000_000)
const booted = minute - 7s
const on_the_minute = grid.next_slot(booted, 0s)

test "the slot on the minute is even, and the next is odd" {
  expect on_the_minute == Slot { number: 120_000_000, wall: minute, start: 7s }
  next = grid.next_slot(booted, 7s)
  expect next == Slot { number: 120_000_001, wall: minute + 15s, start: 22s }
  expect Parity.all.filter(parity => parity.accepts(on_the_minute)) == [:even, :either]
  expect Parity.all.filter(parity => parity.accepts(next)) == [:odd, :either]
}

test "slots stay in step before 1970, and at the last time that Linux's clock can show" {
  (seconds, number) = each((-16, -1), (-15, 0), (9_223_372_036, 614_891_470))
  slot = grid.next_slot(Moment.from_seconds(seconds), 0s)
  expect slot.number == number and slot.wall == Moment.from_seconds(15 * number)
  expect slot.start == 1s * (15 * number - seconds)
}

test "a time inside a slot is rounded up to the next" {
  expect grid.first_from(on_the_minute, each(-1h, 7s)) == on_the_minute
  expect grid.first_from(on_the_minute, each(7001ms, 22s)) == grid.next_slot(booted, 7s)
}

fn timing(after: Duration, clock_moved: Duration = 0s) -> Timing {
  grid.timing(on_the_minute, Now { wall: minute + after + clock_moved, uptime: 7s + after })
}

test "a slot can only be started within the tolerance" {
  expect timing(-1us) == :early
  expect timing(each(0s, 100ms)) == :on_time
  expect timing(100_001us) == :missed
}

test "a slot is missed if the clock is set just before it" {
  expect timing(0s, clock_moved: 2s) == :missed
  expect timing(0s, clock_moved: -2s) == :early
  expect timing(2s, clock_moved: -2s) == :missed
}

test "setting the clock moves the slots, and a wobble doesn't" {
  expect Now { wall: minute + 1ms, uptime: 7s }.booted(booted) == booted
  expect Now { wall: minute - 1s, uptime: 7s }.booted(booted) == booted - 1s
}
