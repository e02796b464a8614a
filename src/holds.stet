// A hold keeps a slot for the next turn of a contact, so that it can send in every second slot.
must only panic explicitly

import ./slots { Slot, Uptime }
import ./transmitter { Transmitter }
import ./turns { Name, Turn }

// How many holds may begin while one turn is the oldest that's waiting.
pub type Limit = Int where 1 <= it <= 100

// Setting the clock moves the slots. `soonest` is the earliest that this one has ever been due.
pub type Hold { pub readonly name: Name, pub readonly slot: Slot, pub readonly soonest: Uptime }

pub fn Hold.new(name: Name, slot: Slot) -> Hold { Hold { name, slot, soonest: slot.start } }

// Returns the position of the turn that the slot is held for.
pub fn Hold.follow_up(self, oldest_first: [Turn]) -> Size? {
  oldest_first.find_where(turn => turn.name == @name and turn.slots.accepts(@slot))
}

// Returns the hold as it stands at `time`, by a clock that says that the machine started at
// `booted`. It's none if its slot has been missed.
pub fn Hold.at(self, time: Uptime, booted: Moment, transmitter: Transmitter) -> Hold? {
  var slot = Slot { ..@slot, start: @slot.wall - booted }
  if slot.start <= time { return none }

  grid = transmitter.grid
  if slot.start < transmitter.free_at() or slot.start >= @soonest + grid.length * 2 {
    slot = grid.first_like(@slot, booted, @soonest)
    if slot.start <= time { return none }
  }

  Hold { name: @name, slot, soonest: min(@soonest, slot.start) }
}
