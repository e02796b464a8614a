// A hold keeps a slot for the next turn of a contact, so that it can send in every second slot.
must only panic explicitly

import ./slots { Slot }
import ./transmitter { Transmitter }
import ./turns { Name, Turn }

// How many holds may begin while one turn is the oldest that's waiting.
pub type Limit = Int where 1 <= it <= 100

pub data Hold { name: Name, slot: Slot }

// Returns the slot to hold after a turn that began in `started`. `open` is the first slot that
// hasn't been given out.
pub fn slot_to_hold(transmitter: Transmitter, started: Slot, open: Slot) -> Slot {
  transmitter.grid.first_like(started, open, transmitter.listening?.until else open.start)
}

// Returns the position of the turn that the slot is held for.
pub fn Hold.follow_up(self, oldest_first: [Turn]) -> Size? {
  oldest_first.find_where(turn => turn.name == @name and turn.slots.accepts(@slot))
}
