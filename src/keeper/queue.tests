test "a turn whose client has left isn't sent" {
  var keeper = cold_keeper()
  ticket = keeper.admit(beacon)
  keeper.leave(ticket)
  _ = keeper.tick(at(14.5s))
  expect keeper.transmitter.booking is none
}

test "a turn that could never be sent is refused, and so is one too many" {
  var keeper = cold_keeper()
  expect keeper.submit(Turn { ..call, watts: 326 }, at(0s))
    == :refused("9s at 326 W would overheat even a cold transmitter")
  for _ in 0..max_turns { _ = keeper.admit(Turn { ..call, watts: 325 }) }
  expect keeper.submit(beacon, at(0s)) == :refused("200 turns are already waiting")
}
