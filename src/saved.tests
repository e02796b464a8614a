import ./station { grid, model, slot }
import ./turns { Turn }

fn sending(watts: Watts) -> Transmitter {
  var transmitter = Transmitter(grid, model, 1500s, 500_000)
  expect transmitter.book(Turn { name: "call", length: 9s, watts, listen: 1 }, slot(100)) is none
  transmitter
}

fn restarted(before: Transmitter, uptime: Duration) -> Transmitter {
  now = Now { wall: Moment.epoch() + uptime, uptime }
  restore(state_of(before, Moment.epoch()), grid, model, now).transmitter
}

test "only time that's sure to have passed counts toward cooling and listening" {
  var before = sending(125)
  before.release(1510s)
  same_boot = restarted(before, 1514s)
  expect same_boot.heat == 1_400_000 and same_boot.listening?.until == 1530s
  new_boot = restarted(before, 4s)
  expect new_boot.heat == 1_400_000 and new_boot.listening?.until == 20s
}

test "an unfinished turn may have been on the air all along" {
  after = restarted(sending(26), 9001s)
  expect after.heat == 6_000_000 and after.listening?.until == 9030s
  expect restarted(sending(25), 9001s).heat == 500_000
}

test "a crash during a turn doesn't cool the transmitter, even if the limit is then lowered" {
  now = Now { wall: Moment.epoch() + 1501s, uptime: 1501s }
  lowered = Model { ..model, limit: 100 }
  (watts, heat) = each((25, 500_000), (26, 6_000_000))
  after = restore(state_of(sending(watts), Moment.epoch()), grid, lowered, now).transmitter
  expect after.heat == heat
}

test "the heat of the turn that a crash interrupted counts, whatever the new options" {
  now = Now { wall: Moment.epoch() + 1509s, uptime: 1509s }
  changed = each(Model { ..model, limit: 1000 }, Model { ..model, cooling: 275 })
  after = restore(state_of(sending(275), Moment.epoch()), grid, changed, now).transmitter
  expect after.heat >= 2_750_000
}
