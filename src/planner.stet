// Chooses which of the waiting turns gets a slot.
must only panic explicitly

import ./holds { Hold }
import ./slots { Slot, Uptime, is_on_grid, suits }
import ./transmitter { Obstacle, Transmitter }
import ./turns { Name, Turn }

// A slot is given out this long before it begins. That leaves time to save the booking, and lets a
// program answer what it heard in the slot before.
pub const lead = 500ms

pub type Verdict =
  | chosen
  | blocked(Obstacle)
  // It could be sent, but would delay the oldest turn, which is due in that slot.
  | gives_way(Name, Slot)
  // It could be sent, but no more turns may go ahead of the oldest.
  | stays_behind(Name)
  // A hold keeps the slot from it.
  | held(Hold)

pub spec fn Verdict.is_true(
  self,
  position: Int,
  oldest_first: [Turn],
  transmitter: Transmitter,
  slot: Slot,
) -> Bool {
  oldest_first.get(position) is some(turn) and match self {
    :chosen => transmitter.booking is some(booked) and booked.turn == turn and booked.slot == slot
    :blocked(obstacle) => obstacle.is_real(transmitter, turn, slot)
    :gives_way(name, _) | :stays_behind(name) => position > 0 and name == oldest_first[0].name
    :held(_) => suits(turn.slots, slot.number)
      and if transmitter.listening is some(reserved) { reserved.until <= slot.start }
  }
}

// Books the slot for the oldest turn that can have it, and returns a verdict for each turn. A later
// turn never delays the oldest. Otherwise a run of weak turns could keep the transmitter too warm
// for a strong one, and a program that listens in every odd slot could shut out all the odd turns.
// With `is_in_order`, no later turn goes ahead at all.
pub fn plan(
  edit transmitter: Transmitter,
  oldest_first: [Turn],
  slot: Slot,
  is_in_order: Bool = false,
) -> List<Verdict> {
  proved require is_on_grid(slot, transmitter.grid)
  claim result.size == oldest_first.size
  claim every position, verdict in result {
    verdict is not :held(_) and verdict.is_true(position, oldest_first, transmitter, slot)
  }

  claim identical(transmitter, old transmitter)
    or (old transmitter).booking is none and result.has(:chosen)
  claim transmitter.differs_only_in_booking(old transmitter)

  // The slot only goes to a free transmitter, and to one turn. Only younger ones find it busy.
  claim every position, verdict in result {
    is_taken = (old transmitter).booking is not none or result[..position].has(:chosen)
    if is_taken { verdict is not :chosen } else { verdict is not :blocked(:busy(_)) }
  }

  // A turn only goes ahead of the oldest if it's over before the slot that the oldest could have
  // had is given out, and the oldest can still have it then.
  claim if result.find(:chosen) is some(position) and position > 0 {
    end = slot.start + oldest_first[position].length + transmitter.grid.stop_allowance
    (old transmitter).earliest_slot(oldest_first[0], slot) is some(due)
      and end < due.start - 500ms
      and released(transmitter, end).obstacle(oldest_first[0], due) is none
  }

  claim if is_in_order and result.find(:chosen) is some(position) { position == 0 }

  var verdicts = List<Verdict>()
  for position, turn in oldest_first {
    verdicts.push(offer(edit transmitter, turn, oldest_first[..position], slot, is_in_order))
  }

  verdicts
}

// Returns the verdict for a turn that the hold keeps out of the slot.
pub fn pass_over(transmitter: Transmitter, turn: Turn, slot: Slot, hold: Hold) -> Verdict {
  proved require transmitter.booking is none
  claim result is :held(_) | :blocked(:wrong_parity) | :blocked(:listening(_))
  claim result.is_true(0, [turn], transmitter, slot)

  match transmitter.obstacle(turn, slot) {
    some(obstacle) if obstacle is :wrong_parity | :listening(_) => :blocked(obstacle)
    else => :held(hold)
  }
}

fn offer(
  edit transmitter: Transmitter,
  turn: Turn,
  ahead: [Turn],
  slot: Slot,
  is_in_order: Bool,
) -> Verdict {
  proved require is_on_grid(slot, transmitter.grid)

  if ahead.first() is some(oldest) and transmitter.obstacle(turn, slot) is none {
    if is_in_order { return :stays_behind(oldest.name) }
    due = transmitter.earliest_slot(oldest, slot) else panic("an impossible turn is never queued")
    if would_delay(transmitter, turn, slot, oldest, due) { return :gives_way(oldest.name, due) }
  }

  book(edit transmitter, turn, slot)
}

pub fn book(edit transmitter: Transmitter, turn: Turn, slot: Slot) -> Verdict {
  proved require is_on_grid(slot, transmitter.grid)

  if transmitter.book(turn, slot) is some(obstacle) { :blocked(obstacle) } else { :chosen }
}

fn released(take transmitter: Transmitter, end: Uptime) -> Transmitter {
  transmitter.release(end)
  transmitter
}

// Tries the turn on a copy of the transmitter, for all of its airtime.
fn would_delay(take trial: Transmitter, turn: Turn, slot: Slot, oldest: Turn, due: Slot) -> Bool {
  proved require is_on_grid(slot, trial.grid)

  if trial.book(turn, slot) is not none { panic("the turn has no obstacle") }
  end = slot.start + turn.airtime(trial.grid)
  end >= due.start - lead or released(trial, end).obstacle(oldest, due) is not none
}
