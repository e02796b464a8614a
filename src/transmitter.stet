// What's known about the transmitter: who has it, how hot it is, and who is listening for replies.
// Only `book` can give it to a turn, so the rules here hold however turns are chosen.
must only panic explicitly

import ./heat { Millijoules, Model }
import ./reservations { Reservation }
import ./slots { Grid, Slot, Uptime, is_on_grid, suits }
import ./turns { Name, Turn }

// Until a booking is firm, a request to listen can take its slot.
pub data Booking { turn: Turn, slot: Slot, is_firm: Bool = false }

data Period { from: Uptime, to: Uptime }

pub type Transmitter {
  pub readonly grid: Grid,
  pub readonly model: Model,
  // When the stop command last succeeded, and the heat at that time.
  pub readonly stopped_at: Uptime,
  pub readonly heat: Millijoules,
  pub readonly listening: Reservation?,
  pub readonly booking: Booking? = none,
  // Every finished transmission, and all the time that has been reserved for listening.
  history: ProofOnly<List<Period>> = proof_only([]),
}
  // No two transmissions or listening times overlap.
  claim every later in 0..@history.size {
    every earlier in 0..later { @history[earlier].to <= @history[later].from }
  }
  claim every period in @history { period.to <= free_from(@stopped_at, @listening) }
  claim if @booking is some(booked) {
    @stopped_at <= booked.slot.start
      and if booked.is_firm {
        every period in @history { period.to <= booked.slot.start }
      }
  }
  // Only a request to listen, made since the booking, can reach past its start.
  claim if @booking is some(booked) and @listening is some(reserved) {
    reserved.until <= booked.slot.start or reserved.origin is :request(_)
  }
  claim if @booking is some(booked) {
    is_on_grid(booked.slot, @grid) and suits(booked.turn.slots, booked.slot.number)
  }
  claim if @booking is some(booked) {
    stays_cool(@grid, @model, @heat, booked.slot.start - @stopped_at, booked.turn)
  }

  // Time that has been reserved for listening is never given back.
  claim every method { @free_at() >= (old self).free_at() }

// The heat after a rest and then a transmission, if there were no ceiling.
spec fn exact_heat(model: Model, heat: Int, rest: Duration, watts: Int, keyed: Duration) -> Int {
  max(max(heat - model.cooling * rest.ms(), 0) + (watts - model.cooling) * keyed.ms(), 0)
}

pub spec fn stays_cool(grid: Grid, model: Model, heat: Int, rest: Duration, turn: Turn) -> Bool {
  exact_heat(model, heat, rest, turn.watts, 0s) <= model.limit * 1000
    and exact_heat(model, heat, rest, turn.watts, turn.length + grid.stop_allowance)
      <= model.limit * 1000
}

// Heat changes at a steady rate during a turn, so it's highest at one end or the other.
proof fn cool_throughout(
  grid: Grid,
  model: Model,
  heat: Int,
  rest: Duration,
  turn: Turn,
  keyed: Duration,
) {
  claim if stays_cool(grid, model, heat, rest, turn)
      and 0s <= keyed <= turn.length + grid.stop_allowance {
    exact_heat(model, heat, rest, turn.watts, keyed) <= model.limit * 1000
  }
}

fn free_from(stopped_at: Uptime, listening: Reservation?) -> Uptime {
  if listening is some(reserved) { max(stopped_at, reserved.until) } else { stopped_at }
}

pub fn Transmitter.new(
  grid: Grid,
  model: Model,
  stopped_at: Uptime,
  heat: Millijoules = 0,
  take listening: Reservation? = none,
) -> Transmitter {
  Transmitter { grid, model, stopped_at, heat, listening }
}

// When the last turn and its listening time are over.
pub fn Transmitter.free_at(self) -> Uptime { free_from(@stopped_at, @listening) }

// A booked transmitter counts as keyed from the start of its slot until it's released.
pub fn Transmitter.heat_at(self, time: Uptime) -> Millijoules {
  if @booking is some(booked) and time > booked.slot.start {
    start = booked.slot.start
    return @model.after_sending(@resting_heat_at(start), booked.turn.watts, time - start)
  }

  @resting_heat_at(time)
}

fn Transmitter.resting_heat_at(self, time: Uptime) -> Millijoules {
  @model.after_resting(@heat, max(time - @stopped_at, 0s))
}

// Why a turn can't have a slot.
pub type Obstacle =
  | wrong_parity
  | busy(Name)
  | listening(Name)
  | already_begun
  | too_hot(Millijoules)

pub spec fn Obstacle.is_real(self, transmitter: Transmitter, turn: Turn, slot: Slot) -> Bool {
  rest = slot.start - transmitter.stopped_at
  match self {
    :wrong_parity => not suits(turn.slots, slot.number)
    :busy(name) => transmitter.booking is some(booked) and booked.turn.name == name
    :listening(name) => transmitter.listening is some(reserved)
      and reserved.name == name
      and slot.start < reserved.until
    :already_begun => rest < 0s
    :too_hot(heat) => heat == exact_heat(transmitter.model, transmitter.heat, rest, turn.watts, 0s)
      and not stays_cool(transmitter.grid, transmitter.model, transmitter.heat, rest, turn)
  }
}

pub fn Transmitter.obstacle(self, turn: Turn, slot: Slot) -> Obstacle? {
  if not turn.slots.accepts(slot) { return :wrong_parity }
  if @booking is some(booked) { return :busy(booked.turn.name) }
  if @listening is some(reserved) and slot.start < reserved.until {
    return :listening(reserved.name)
  }

  if slot.start < @stopped_at { return :already_begun }
  heat = @heat_at(slot.start)
  if @model.allows(heat, turn.watts, turn.airtime(@grid)) { none } else { :too_hot(heat) }
}

spec fn is_safe(transmitter: Transmitter, turn: Turn, slot: Slot) -> Bool {
  rest = slot.start - transmitter.stopped_at
  transmitter.booking is none
    and transmitter.stopped_at <= slot.start
    and (if transmitter.listening is some(reserved) { reserved.until <= slot.start } else { true })
    and suits(turn.slots, slot.number)
    and stays_cool(transmitter.grid, transmitter.model, transmitter.heat, rest, turn)
}

pub spec fn Transmitter.differs_only_in_booking(self, other: Transmitter) -> Bool {
  identical(self, Transmitter { ..other, booking: @booking })
}

// Gives the slot to the turn, or returns why it can't.
pub fn Transmitter.book(edit self, turn: Turn, slot: Slot) -> Obstacle? {
  proved require is_on_grid(slot, @grid)
  claim (result is none) == is_safe(old self, turn, slot)
  claim if result is some(obstacle) { obstacle.is_real(self, turn, slot) }
  claim if result is none { @booking == Booking { turn, slot } } else { @booking == old @booking }
  claim @differs_only_in_booking(old self)

  if @obstacle(turn, slot) is some(obstacle) { return obstacle }
  @booking = Booking { turn, slot }
  none
}

// Returns the listener that has taken the booked slot, if one has.
pub fn Transmitter.displaced_by(self) -> Name? {
  (booked, reserved) = (try @booking, try @listening)
  if not booked.is_firm and booked.slot.start < reserved.until { reserved.name } else { none }
}

// Makes the booking firm, or returns the listener that has taken its slot.
pub fn Transmitter.confirm(edit self) -> Name? {
  claim @differs_only_in_booking(old self)
  claim old @booking is some(booked)
    and (result is none) == (booked.is_firm or @free_at() <= booked.slot.start)
    and @booking == Booking { ..booked, is_firm: result is none }

  if @displaced_by() is some(listener) { return listener }
  edit booked = @booking else panic("only a booked transmitter is confirmed")
  booked.is_firm = true
  none
}

// Whether nothing was sent after `time`, and any turn that can't be put back should be over by
// then.
pub spec fn Transmitter.is_off_by(self, time: Uptime, now: Uptime) -> Bool {
  @stopped_at <= time
    and if @booking is some(booked) and booked.is_firm {
      now <= booked.slot.start + booked.turn.length + @grid.stop_allowance <= time
    }
}

pub spec fn Transmitter.differs_only_in_listening(self, other: Transmitter) -> Bool {
  identical(self, Transmitter { ..other, listening: @listening, history: @history })
}

// Keeps the transmitter quiet from `from` to `until`, or returns false if a turn is in the way.
// Time that's already reserved is never given back.
pub fn Transmitter.listen(edit self, name: Name, now: Uptime, from: Uptime, until: Uptime) -> Bool {
  proved require from <= until
  claim result == (old self).is_off_by(from, now)
  claim @differs_only_in_listening(old self)
  claim if result {
    @listening is some(reserved)
      and reserved.name == name
      and reserved.origin == :request(now)
      and reserved.until == max(until, (old @listening)?.until else until)
  } else {
    @listening == old @listening
  }

  is_firm = @booking is some(booked) and booked.is_firm
  if from < @stopped_at { return false }
  if @booking is some(booked) and is_firm {
    // There's no telling when a turn that's overdue will be stopped.
    if not now <= booked.slot.start + booked.turn.airtime(@grid) <= from { return false }
  }

  // With a firm booking, `release` records this, after the transmission.
  if not is_firm and @free_at() < until {
    @history = proof_only(@history + [Period { from: max(from, @free_at()), to: until }])
  }

  @listening = reservations.combine(@listening, Reservation { name, until, origin: :request(now) })
  true
}

// Gives up a booking whose transmit command was never run.
pub fn Transmitter.cancel(edit self) {
  claim identical(self, Transmitter { ..old self, booking: none })

  @booking = none
}

// Ends the booked turn, whose stop command succeeded at `now`. Its heat and its listening slots go
// by that time and not by the plan, so that a slow stop takes nothing from either.
pub fn Transmitter.release(edit self, now: Uptime) {
  claim @booking is none
  claim if old @booking is some(ended) and now >= ended.slot.start {
    rest = ended.slot.start - old @stopped_at
    exact = exact_heat(@model, old @heat, rest, ended.turn.watts, now - ended.slot.start)
    @stopped_at == now and @heat == min(exact, @model.limit * 2000)
  }

  // A turn that's stopped in time never leaves the transmitter too hot.
  claim if old @booking is some(ended)
      and now - ended.slot.start <= ended.turn.length + @grid.stop_allowance {
    @heat <= @model.limit * 1000
  }

  claim if old @booking is some(ended) and ended.turn.listen > 0 {
    @listening is some(reserved) and reserved.until >= now + @grid.length * ended.turn.listen
  }

  Booking { turn, slot, .. } = (copy @booking) else panic("only a booked transmitter is released")
  if @displaced_by() is not none {
    panic("a turn isn't sent once a listener has taken its slot")
  }

  end = max(now, slot.start)
  proof cool_throughout(@grid, @model, @heat, slot.start - @stopped_at, turn, end - slot.start)
  @heat = @heat_at(end)
  @stopped_at = end
  @booking = none
  @history = proof_only(@history + [Period { from: slot.start, to: @stopped_at }])

  if turn.listen > 0 {
    from = max(@grid.first_from(slot, now).start, @stopped_at)
    until = from + @grid.length * turn.listen
    @listening = reservations.combine(@listening, Reservation { name: turn.name, until })
  }

  @history = proof_only(@history + [Period { from: @stopped_at, to: @free_at() }])
}

// Returns the first slot, from `slot` on, that a free transmitter could give the turn if nothing
// else were sent. It's none if the turn is too much even for a cold transmitter.
pub fn Transmitter.earliest_slot(self, turn: Turn, slot: Slot) -> Slot? {
  rest = try @model.rest_needed(@heat, turn.watts, turn.airtime(@grid))
  first = @grid.first_from(slot, max(@stopped_at + rest, free_from(@stopped_at, @listening)))
  if turn.slots.accepts(first) {
    first
  } else {
    @grid.first_from(first, first.start + @grid.length)
  }
}

// What one run hands on to the next. With the same `booted`, their slots line up exactly.
pub data Snapshot { transmitter: Transmitter, booted: Moment }
