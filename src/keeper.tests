// What the tests of the keeper's parts share.
import ./station { grid, model }

const call = Turn { name: "call", length: 9s, watts: 125, slots: :even, listen: 1 }
const beacon = Turn { name: "beacon", length: 9s, watts: 5 }
const hold_limit = 2

fn at(uptime: Duration, clock_moved: Duration = 0s) -> Now {
  Now { wall: Moment.epoch() + uptime + clock_moved, uptime }
}

fn cold_keeper() -> Keeper {
  Keeper(Transmitter(grid, model, 0s), Moment.epoch(), hold_limit)
}

fn Keeper.admit(edit self, turn: Turn, time: Duration = 0s) -> Ticket {
  :admitted(ticket) = @submit(turn, at(time)) else panic("the turn was refused")
  expect @take_events(ticket) is [:queued(_)]
  ticket
}

fn Keeper.reasons(edit self, ticket: Ticket) -> List<Reason> {
  @take_events(ticket).filter_map(event => {
    if event is :postponed(postponed) { some(postponed.reason) } else { none }
  })
}

type UpTo30 = Int where 0 <= it <= 30

// Its turn is booked for slot 2, and asks for a hold.
fn keeper_in_contact(listen: turns.SlotCount) -> Keeper {
  var keeper = cold_keeper()
  _ = keeper.admit(Turn { ..call, listen, hold: true })
  _ = keeper.tick(at(29.5s))
  keeper
}
