import ../station { slot }

fn listen_for(count: protocol.ListenCount) -> Listen { Listen { name: "ear", count } }

test "a turn whose slot a listener takes after it was given out keeps its place" {
  var keeper = cold_keeper()
  (first, _) = (keeper.admit(beacon), keeper.admit(beacon))
  _ = keeper.tick(at(14.5s))
  keeper.listen(listen_for(1), at(14.8s))
  expect keeper.confirm() == "the slot is reserved for replies to ear"
  keeper.put_back(:listening, "")
  _ = keeper.tick(at(29.5s))
  expect keeper.sender == first and keeper.confirm() is none
}

test "a request to listen may run up to a held slot, and not into it" {
  var keeper = keeper_in_contact(listen: 0)
  keeper.finish(at(39s), none)
  expect keeper.listen(listen_for(2), at(40s)) fails Clash {
    explanation: "call holds the slot at 1970-01-01T00:01:00.000Z",
  }

  expect keeper.status(at(40s)).listening_for is none

  keeper.listen(listen_for(1), at(40s))
  follow_up = keeper.admit(call, 40s)
  _ = keeper.tick(at(59.5s))
  expect keeper.listen(listen_for(1), at(59.8s)) fails Clash { .. }
  expect keeper.sender == follow_up and keeper.confirm() is none
}

test "a hold that begins after a request to listen is on a slot beyond it" {
  var keeper = keeper_in_contact(listen: 0)
  expect keeper.confirm() is none
  keeper.listen(listen_for(2), at(35s))
  keeper.finish(at(39s), none)

  // The turn itself reserved nothing.
  [:finished(finished)] = keeper.take_events(0) else panic("it didn't finish")
  expect finished.held_slot == slot(6).wall and finished.listening_until is none
}
