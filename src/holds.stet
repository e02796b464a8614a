// A hold keeps a slot for the next turn of a contact, so that it can send in every second slot.
must only panic explicitly

import ./slots { Slot, Uptime, is_on_grid }
import ./transmitter { Transmitter }
import ./turns { Name, Turn }

// How many holds may begin while one turn is the oldest that's waiting.
pub type Limit = Int where 1 <= it <= 100

// Setting the clock moves the slots. `soonest` is the earliest that this one has ever been due.
pub type Hold { pub readonly name: Name, pub readonly slot: Slot, pub readonly soonest: Uptime }

pub fn Hold.new(name: Name, slot: Slot) -> Hold { Hold { name, slot, soonest: slot.start } }

// Whether the transmitter is free for the held slot, and no listening time is in the way.
pub spec fn Hold.is_usable(self, transmitter: Transmitter) -> Bool {
  transmitter.booking is none
    and is_on_grid(@slot, transmitter.grid)
    and transmitter.free_at() <= @soonest <= @slot.start < @soonest + transmitter.grid.length * 2
}

// Returns the position of the turn that the slot is held for.
pub fn Hold.follow_up(self, oldest_first: [Turn]) -> Size? {
  oldest_first.find_where(turn => turn.name == @name and turn.slots.accepts(@slot))
}

// Returns the hold as it stands at `time`, by a clock that says that the machine started at
// `booted`. It's none if its slot has been missed.
pub fn Hold.at(self, time: Uptime, booted: Moment, transmitter: Transmitter) -> Hold? {
  spec moved = @slot.wall - booted
  spec deadline = @soonest + transmitter.grid.length * 2

  // `soonest` never rises, so no number of settings can put the slot off by two slots.
  claim if result is some(kept) {
    kept.soonest <= @soonest
      and kept.soonest <= kept.slot.start
      and time < kept.slot.start < deadline
  }

  claim if result is some(kept) {
    kept.name == @name
      and kept.slot.number.floor_mod(2) == @slot.number.floor_mod(2)
      and kept.slot.start == kept.slot.wall - booted
      and if @is_usable(transmitter) { kept.is_usable(transmitter) }
  }

  // Unless the clock has been set, it stays as it is until its slot begins.
  claim if moved == @slot.start and @is_usable(transmitter) {
    result == if time < @slot.start { some(self) } else { none }
  }

  var slot = Slot { ..@slot, start: @slot.wall - booted }
  if slot.start <= time { return none }

  grid = transmitter.grid
  if slot.start < transmitter.free_at() or slot.start >= @soonest + grid.length * 2 {
    slot = grid.first_like(@slot, booted, @soonest)
    if slot.start <= time { return none }
  }

  Hold { name: @name, slot, soonest: min(@soonest, slot.start) }
}
