// What's known about the transmitter: who has it, how hot it is, and who is listening for replies.
// Only `book` can give it to a turn, so the rules here hold however turns are chosen.
must only panic explicitly

import ./heat { Millijoules, Model }
import ./slots { Grid, Slot, Uptime }
import ./turns { Name, Turn }

pub data Booking { turn: Turn, slot: Slot }
pub data Listening { name: Name, until: Uptime }

data Period { from: Uptime, to: Uptime }

pub type Transmitter {
  pub readonly grid: Grid,
  pub readonly model: Model,
  // When the stop command last succeeded, and the heat at that time.
  pub readonly stopped_at: Uptime,
  pub readonly heat: Millijoules,
  pub readonly listening: Listening?,
  pub readonly booking: Booking? = none,
  // Every finished transmission, and all the time that has been reserved for listening.
  history: ProofOnly<List<Period>> = proof_only([]),
}
  // No two transmissions or listening times overlap.
  claim every later in 0..@history.size {
    every earlier in 0..later { @history[earlier].to <= @history[later].from }
  }
  claim every period in @history { period.to <= free_from(@stopped_at, @listening) }
  claim if @booking is some(booked) { free_from(@stopped_at, @listening) <= booked.slot.start }

fn free_from(stopped_at: Uptime, listening: Listening?) -> Uptime {
  if listening is some(reserved) { max(stopped_at, reserved.until) } else { stopped_at }
}

pub fn Transmitter.new(
  grid: Grid,
  model: Model,
  stopped_at: Uptime,
  heat: Millijoules = 0,
  take listening: Listening? = none,
) -> Transmitter {
  Transmitter { grid, model, stopped_at, heat, listening }
}

// A booked transmitter counts as keyed from the start of its slot until it's released.
pub fn Transmitter.heat_at(self, time: Uptime) -> Millijoules {
  if @booking is some(booked) and time > booked.slot.start {
    start = booked.slot.start
    return @model.after_sending(@resting_heat_at(start), booked.turn.watts, time - start)
  }

  @resting_heat_at(time)
}

fn Transmitter.resting_heat_at(self, time: Uptime) -> Millijoules {
  @model.after_resting(@heat, max(time - @stopped_at, 0s))
}

// Why a turn can't have a slot.
pub type Obstacle =
  | wrong_parity
  | busy(Name)
  | listening(Name)
  | already_begun
  | too_hot(Millijoules)

pub fn Transmitter.obstacle(self, turn: Turn, slot: Slot) -> Obstacle? {
  if not turn.slots.accepts(slot) { return :wrong_parity }
  if @booking is some(booked) { return :busy(booked.turn.name) }
  if @listening is some(reserved) and slot.start < reserved.until {
    return :listening(reserved.name)
  }

  if slot.start < @stopped_at { return :already_begun }
  heat = @heat_at(slot.start)
  if @model.allows(heat, turn.watts, turn.airtime()) { none } else { :too_hot(heat) }
}

spec fn is_safe(transmitter: Transmitter, turn: Turn, slot: Slot) -> Bool {
  cooling = transmitter.model.cooling
  at_start = max(transmitter.heat - cooling * (slot.start - transmitter.stopped_at).ms(), 0)
  at_end = at_start + (turn.watts - cooling) * (turn.length + 1s).ms()
  transmitter.booking is none
    and transmitter.stopped_at <= slot.start
    and (if transmitter.listening is some(reserved) { reserved.until <= slot.start } else { true })
    and turn.slots != (if slot.number % 2 == 0 { :odd } else { :even })
    and max(at_start, at_end) <= transmitter.model.limit * 1000
}

// Gives the slot to the turn, or returns why it can't.
pub fn Transmitter.book(edit self, turn: Turn, slot: Slot) -> Obstacle? {
  claim (result is none) == is_safe(old self, turn, slot)
  claim if result is none { @booking == Booking { turn, slot } } else { @booking == old @booking }

  if @obstacle(turn, slot) is some(obstacle) { return obstacle }
  @booking = Booking { turn, slot }
  none
}

// Gives up a booking whose transmit command was never run.
pub fn Transmitter.cancel(edit self) { @booking = none }

// Ends the booked turn, whose stop command succeeded at `now`. Its heat and its listening slots go
// by that time and not by the plan, so that a slow stop takes nothing from either.
pub fn Transmitter.release(edit self, now: Uptime) {
  claim @booking is none
  claim if old @booking is some(ended) and now >= ended.slot.start {
    @stopped_at == now and @heat == (old self).heat_at(now)
  }

  claim if old @booking is some(ended) and ended.turn.listen > 0 {
    @listening is some(reserved) and reserved.until >= now + @grid.length * ended.turn.listen
  }

  heat = @heat_at(now)
  Booking { turn, slot } = @booking.take() else panic("only a booked transmitter is released")
  @heat = heat
  @stopped_at = max(now, slot.start)
  @history = proof_only(@history + [Period { from: slot.start, to: @stopped_at }])

  if turn.listen > 0 {
    from = max(@grid.first_from(slot, now).start, @stopped_at)
    until = from + @grid.length * turn.listen
    @listening = Listening { name: turn.name, until }
    @history = proof_only(@history + [Period { from, to: until }])
  }
}

// Returns the first slot, from `slot` on, that a free transmitter could give the turn if nothing
// else were sent. It's none if the turn is too much even for a cold transmitter.
pub fn Transmitter.earliest_slot(self, turn: Turn, slot: Slot) -> Slot? {
  rest = try @model.rest_needed(@heat, turn.watts, turn.airtime())
  first = @grid.first_from(slot, max(@stopped_at + rest, free_from(@stopped_at, @listening)))
  if turn.slots.accepts(first) {
    first
  } else {
    @grid.first_from(first, first.start + @grid.length)
  }
}
