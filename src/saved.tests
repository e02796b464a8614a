import ./station { grid, model, slot }
import ./turns { Turn }

fn sending(watts: Watts) -> Transmitter {
  var transmitter = Transmitter(grid, model, 1500s, 500_000)
  expect transmitter.book(Turn { name: "call", length: 9s, watts, listen: 1 }, slot(100)) is none
  transmitter
}

fn restarted(before: Transmitter, uptime: Duration) -> Transmitter {
  now = Now { wall: Moment.epoch() + uptime, uptime }
  restore(state_of(before, Moment.epoch(), before.stopped_at), grid, model, now).transmitter
}

test "only time that's sure to have passed counts toward cooling and listening" {
  var before = sending(125)
  before.release(1510s)
  same_boot = restarted(before, 1514s)
  expect same_boot.heat == 1_400_000 and same_boot.listening?.until == 1530s
  new_boot = restarted(before, 4s)
  expect new_boot.heat == 1_400_000 and new_boot.listening?.until == 20s
}

test "an unfinished turn may have been on the air all along" {
  after = restarted(sending(26), 9001s)
  expect after.heat == 6_000_000 and after.listening?.until == 9030s
  expect restarted(sending(25), 9001s).heat == 500_000
}

test "a crash during a turn doesn't cool the transmitter, even if the limit is then lowered" {
  now = Now { wall: Moment.epoch() + 1501s, uptime: 1501s }
  lowered = Model { ..model, limit: 100 }
  (watts, heat) = each((25, 500_000), (26, 6_000_000))
  after = restore(state_of(sending(watts), Moment.epoch(), 1500s), grid, lowered, now).transmitter
  expect after.heat == heat
}

test "the heat of the turn that a crash interrupted counts, whatever the new options" {
  now = Now { wall: Moment.epoch() + 1509s, uptime: 1509s }
  changed = each(Model { ..model, limit: 1000 }, Model { ..model, cooling: 275 })
  after = restore(state_of(sending(275), Moment.epoch(), 1500s), grid, changed, now).transmitter
  expect after.heat >= 2_750_000
}

test "after a reboot, listening counts from the request, and not from a stop long before it" {
  (uptime, until) = each((9010s, 9030s), (4s, 25s), (2000s, 25s))
  var before = Transmitter(grid, model, 1500s)
  expect before.listen("contact", 9005s, 9015s, 9030s)
  after = restarted(before, uptime)
  expect after.listening?.until == until
  expect restarted(after, uptime + 1s).listening?.until == until
}

test "an unfinished turn's listening doesn't shorten what was asked for while it was sent" {
  (until, name, kept) = each((1530s, "call", 1545s), (1560s, "message", 1560s))
  var before = sending(25)
  expect before.confirm() is none and before.listen("message", 1505s, 1515s, until)
  after = restarted(before, 1520s)
  expect after.listening is some(reserved) and reserved.name == name and reserved.until == kept
}

test "an unfinished turn's listening replaces an earlier turn's, which a reboot might bring back" {
  var state = state_of(sending(25), Moment.epoch(), 1500s)
  state.stopped_at = 1000s
  state.listening = SavedReservation { name: "earlier", until: 1500s, asked_at: none, left: none }
  after = restore(state, grid, model, Now { wall: Moment.epoch() + 4s, uptime: 4s }).transmitter
  expect after.listening == Reservation { name: "call", until: 30s }
}

test "a file from before there were requests to listen still reads, and only gains `left`" {
  contents = `{"booted":"1970-01-01T00:00:00.000Z","stopped_at":1510,"heat_millijoules":1500000,`
    + `"listening":{"name":"call","until":1530}}`
    + "\n"
  var before = sending(125)
  before.release(1510s)
  var state = state_of(before, Moment.epoch(), 1510s)
  if edit state.listening is some(reserved) { reserved.left = none }
  expect decode(contents) == state
  rebooted = Now { wall: Moment.epoch(), uptime: 4s }
  expect restore(state, grid, model, rebooted).transmitter.listening?.until == 20s
  expect encode(Snapshot { transmitter: before, booted: Moment.epoch() }, 1510s)
    == contents.replace("1530", `1530,"left":20`)
}
