import ./station { grid, model, slot }

const beacon = Turn { name: "beacon", length: 9s, watts: 5 }
const call = Turn { name: "call", length: 9s, watts: 125, slots: :even, listen: 2 }

fn sending(turn: Turn, stop_allowance: slots.StopAllowance = 1s) -> Transmitter {
  var transmitter = Transmitter(Grid { ..grid, stop_allowance }, model, 0s)
  expect transmitter.book(turn, slot(0)) is none
  transmitter
}

test "a turn only gets the kind of slot that it asked for" {
  expect Transmitter(grid, model, 0s).obstacle(call, slot(1)) == :wrong_parity
}

test "the transmitter is busy until it's released, however long that takes" {
  var transmitter = sending(beacon)
  expect transmitter.book(call, slot(1000)) == :busy("beacon")
  transmitter.release(31s)
  expect transmitter.book(call, slot(2)) == :already_begun
  expect transmitter.book(call, slot(4)) is none
}

test "listening takes the whole slots that follow the stop" {
  (stopped, free) = each((9s, 3), (15s, 3), (15_001ms, 4))
  var transmitter = sending(call)
  transmitter.release(stopped)
  expect transmitter.obstacle(beacon, slot(free - 1)) == :listening("call")
  expect transmitter.obstacle(beacon, slot(free)) is none
  expect transmitter.earliest_slot(beacon, slot(0)) == slot(free)
}

test "a canceled booking leaves no heat and reserves nothing" {
  var transmitter = sending(call)
  transmitter.cancel()
  expect transmitter.heat_at(10s) == 0
  expect transmitter.obstacle(beacon, slot(1)) is none
}

test "heat is counted until the stop, and holds back only the turns that it has to" {
  strong = Turn { ..call, listen: 0 }
  var transmitter = sending(strong)
  transmitter.release(30s)
  expect transmitter.obstacle(strong, slot(2)) == :too_hot(3_000_000)
  expect transmitter.obstacle(beacon, slot(2)) is none
  expect transmitter.obstacle(strong, slot(4)) == :too_hot(2_250_000)
  expect transmitter.earliest_slot(strong, slot(2)) == slot(6)
}

test "the earliest slot is the first that has no obstacle" (turn: Turn, stopped_ms: u16) {
  var transmitter = sending(call, stop_allowance: each(1s, 10s))
  transmitter.release(Duration.from_ms(stopped_ms))
  var first_free: Slot? = none
  for number in reverse 0..40 {
    if transmitter.obstacle(turn, slot(number)) is none { first_free = slot(number) }
  }

  expect transmitter.earliest_slot(turn, slot(0)) == first_free
}

test "a request to listen takes the slot of a booking that isn't firm" {
  var transmitter = sending(beacon)
  expect transmitter.listen("contact", -200ms, 0s, 30s)
  expect transmitter.confirm() == "contact"
  transmitter.cancel()
  expect transmitter.obstacle(beacon, slot(1)) == :listening("contact")
  expect transmitter.obstacle(beacon, slot(2)) is none
}

test "listening only follows a firm booking that's planned to end first, and isn't overdue" {
  (length, now, is_granted) =
    each((14s, 7s, true), (14_001ms, 7s, false), (9s, 10s, true), (9s, 10_001ms, false))
  var transmitter = sending(Turn { ..beacon, length })
  expect transmitter.confirm() is none
  expect transmitter.listen("contact", now, 15s, 30s) == is_granted
  expect transmitter.displaced_by() is none
  transmitter.release(length)
  expect (transmitter.obstacle(beacon, slot(1)) == :listening("contact")) == is_granted
}

test "a slot in which a turn has been sent can't be reserved" {
  var transmitter = sending(beacon)
  transmitter.release(1ms)
  expect not transmitter.listen("contact", -1ms, 0s, 15s)
}

test "a request to listen renames the reservation, and never shortens it" {
  (until, kept) = each((30s, 45s), (45s, 45s), (60s, 60s))
  var transmitter = sending(call)
  transmitter.release(9s)
  expect transmitter.listen("message", 10s, 15s, until)
  expect transmitter.listening
    == Reservation { name: "message", until: kept, origin: :request(10s) }
}

test "a turn's own listening doesn't shorten what was asked for while it was sent" {
  (until, name, kept) = each((30s, "call", 45s), (45s, "message", 45s), (60s, "message", 60s))
  var transmitter = sending(call)
  expect transmitter.confirm() is none and transmitter.listen("message", 5s, 15s, until)
  transmitter.release(9s)
  expect transmitter.listening is some(reserved)
    and reserved.name == name
    and reserved.until == kept
}
