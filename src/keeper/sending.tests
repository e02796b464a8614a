import json

test "a turn is late from the end of its allowance, and the amount is rounded up" {
  (stopped, field) = each(
    (25s, ""),
    (25s + 1us, `,"late_seconds":0.001`),
    (25_001ms, `,"late_seconds":0.001`),
    (27_001ms + 1us, `,"late_seconds":2.002`),
  )
  var keeper = cold_keeper()
  ticket = keeper.admit(beacon)
  _ = keeper.tick(at(14.5s))
  keeper.finish(at(stopped, clock_moved: each(0s, 1h, -1h)), none)
  expect json.encode(keeper.take_events(ticket))
    == `[{"event":"finished","heat_joules":0` + field + `}]`
}
