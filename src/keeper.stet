// The state that the daemon's tasks share: the turns that are waiting, the transmitter, and what
// each client has yet to be told. It never waits, and its callers pass in the time.
// Its rules are here, and each of its jobs is a part in keeper/.
must only panic explicitly

import system
import tasks
import ./explanations
import ./heat { whole_joules }
import ./holds { Hold }
import ./planner { Verdict }
import ./protocol { Event, Listen, Reason }
import ./slots { Now, Slot, is_on_grid, suits }
import ./transmitter { Booking, Snapshot, Transmitter, stays_cool }
import ./turns { Name, Turn }

part keeper/queue, keeper/listening, keeper/sending, keeper/planning, keeper/holding, keeper/terms

pub shared port Desk = Keeper {
  submit,
  leave,
  dismiss,
  has_events,
  take_events,
  status,
  propose,
  listen,
  tick,
  snapshot,
  listening_end,
  booked,
  is_withdrawn,
  confirm,
  put_back,
  announce_start,
  finish,
}

// Woken when there's a new event or a new booking.
pub const changed = tasks.Notify.new()

pub const max_turns = 200

// Identifies a client's turn.
pub type Ticket = Int

type Client {
  turn: Turn,
  unread: List<Event>,
  explanation: Text? = none,
  is_done: Bool = false,
  holds_against: Int = 0,  // How many holds have begun while its turn was the oldest waiting.
}

pub type Keeper {
  transmitter: Transmitter,
  clients: Map<Ticket, Client> = Map(),  // The oldest is first.
  next_ticket: Ticket = 0,
  sender: Ticket? = none,  // Whose turn the transmitter is booked for.
  booted: Moment,
  last_planned: Slot? = none,
  // The turns before this one were overtaken by a turn that ended late. None is overtaken again
  // while it's the oldest, or a slow stop command could keep it waiting forever.
  in_order_until: Ticket = 0,
  hold: Hold? = none,
  hold_limit: holds.Limit,
}
  claim every ticket, _ in @clients { ticket < @next_ticket }
  claim @clients.keys().is_sorted()

  // The booking is its sender's turn, and a new client never inherits one.
  claim (@sender is none) == (@transmitter.booking is none)
  claim if @sender is some(ticket) and @transmitter.booking is some(booked) {
    ticket < @next_ticket and if @clients.get(ticket) is some(client) { client.turn == booked.turn }
  }

  // While a hold lasts, no turn has the transmitter.
  claim if @hold is some(hold) { hold.is_usable(@transmitter) }

  // No turn waits through more holds than the limit. `tick` and `finish` count each that they
  // begin.
  claim every _, client in @clients { 0 <= client.holds_against <= @hold_limit }
  claim every method { @hold_limit == old @hold_limit }
  claim every pub method except [tick, finish] {
    @hold == old @hold and @has_counted(old self, false)
  }

pub fn Keeper.new(
  take transmitter: Transmitter,
  booted: Moment,
  hold_limit: holds.Limit,
) -> Keeper {
  proved require transmitter.booking is none

  Keeper { transmitter, booted, hold_limit }
}

pub fn Keeper.status(self, now: Now) -> protocol.Status {
  (hold, listening_until) = (@hold_at(now), @listening_until(now))
  protocol.Status {
    heat_joules: @heat_joules(now),
    limit_joules: @transmitter.model.limit,
    sending: @transmitter.booking?.turn.name,
    listening_for: if listening_until is none { none } else { @transmitter.listening?.name },
    listening_until,
    held_for: hold?.name,
    held_slot: hold?.slot.wall,
    waiting: @waiting().map(ticket => {
      client = @client(ticket)
      protocol.Waiting { name: client.turn.name, explanation: client.explanation }
    }),
  }
}

fn Keeper.heat_joules(self, now: Now) -> Int { whole_joules(@transmitter.heat_at(now.uptime)) }

pub fn Keeper.snapshot(self) -> Snapshot { Snapshot { transmitter: @transmitter, booted: @booted } }
