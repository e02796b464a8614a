// Clock slots. Stations agree on them by the wall clock, which can be set at any moment. Heat and
// replies take real time, so everything else is measured on the time since boot.
must only panic explicitly

// The time since the machine started, including any that it spent asleep.
pub type Uptime = Duration

// Both clocks, read together.
pub data Now { wall: Moment, uptime: Uptime }

pub type SlotLength = Duration where 1s <= it <= 1h, "must be 1s to 1h"
pub type Tolerance = Duration where 10ms <= it <= 500ms, "must be 10ms to 500ms"
pub type StopAllowance = Duration where 1s <= it <= 10s, "must be 1s to 10s"

// `tolerance` is how long after the beginning of its slot a turn still counts as on time.
// `stop_allowance` is planned on top of each turn's length, for starting and stopping it.
pub data Grid { length: SlotLength, tolerance: Tolerance, stop_allowance: StopAllowance }

// Slots are numbered from the start of 1970, so one of 15s is even at 0 and 30 seconds past the
// minute.
pub data Slot { number: Int, wall: Moment, start: Uptime }

pub type Parity = even | odd | either

pub fn Parity.accepts(self, slot: Slot) -> Bool {
  match self {
    :even => slot.number % 2 == 0
    :odd => slot.number % 2 != 0
    :either => true
  }
}

pub spec fn suits(parity: Parity, number: Int) -> Bool {
  parity != (if number % 2 == 0 { :odd } else { :even })
}

// Whether a slot begins when other stations would expect one with its number to begin.
pub spec fn is_on_grid(slot: Slot, grid: Grid) -> Bool {
  slot.wall.micros() == slot.number * grid.length.micros()
}

// Sums of times are exact up to this, which is over 2,000 years. Linux's clocks stop well short.
const horizon = 24h * 800_000

// Returns the first slot that begins after `time`, on a machine that started at `booted`.
pub fn Grid.next_slot(self, booted: Moment, time: Uptime) -> Slot {
  claim is_on_grid(result, self) and result.wall - booted == result.start
  claim time < result.start <= time + @length

  if max((booted - Moment.epoch()).abs(), time.abs()) > horizon { panic("no clock reads that") }
  wall = (booted + time).round_down(@length) + @length
  Slot { number: (wall - Moment.epoch()) / @length, wall, start: wall - booted }
}

// Returns the first slot that's even or odd like `example`, and doesn't begin before `time`.
pub fn Grid.first_like(self, example: Slot, booted: Moment, time: Uptime) -> Slot {
  claim is_on_grid(result, self) and result.wall - booted == result.start
  claim result.number.floor_mod(2) == example.number.floor_mod(2)
  claim time <= result.start < time + @length * 2

  first = @next_slot(booted, time - 1us)
  if first.number.floor_mod(2) == example.number.floor_mod(2) { return first }
  @next_slot(booted, first.start)
}

// Returns the first slot, from `slot` on, that doesn't begin before `time`.
pub fn Grid.first_from(self, slot: Slot, time: Uptime) -> Slot {
  claim if is_on_grid(slot, self) and is_within_horizon(slot, time) {
    is_on_grid(result, self) and result.wall - slot.wall == result.start - slot.start
  }

  claim if is_within_horizon(slot, time) {
    max(time, slot.start) <= result.start < max(time, slot.start) + @length
  }

  skipped = max(time - slot.start, 0s).round_up(@length)
  Slot {
    number: slot.number.checked_add(skipped / @length) else panic("slots are numbered from 1970"),
    wall: slot.wall + skipped,
    start: slot.start + skipped,
  }
}

spec fn is_within_horizon(slot: Slot, time: Uptime) -> Bool {
  max((slot.wall - Moment.epoch()).abs(), max(slot.start.abs(), time.abs())) <= horizon
}

pub type Timing = early | on_time | missed

// Both clocks have to agree that a slot is beginning, so setting one can't let a turn start late.
pub fn Grid.timing(self, slot: Slot, now: Now) -> Timing {
  claim (result is :on_time)
    == (0s <= now.wall - slot.wall <= @tolerance and 0s <= now.uptime - slot.start <= @tolerance)

  by_wall = now.wall - slot.wall
  by_uptime = now.uptime - slot.start
  if max(by_wall, by_uptime) > @tolerance { return :missed }
  if min(by_wall, by_uptime) < 0s { :early } else { :on_time }
}

// The clocks are read one after the other, so the gap between them wobbles by less than this.
const wobble = 5ms

// Returns the wall time at which the machine started. It keeps the earlier answer unless the clock
// has been set, so that listening time ends exactly where a later slot begins.
pub fn Now.booted(self, earlier: Moment) -> Moment {
  measured = @wall - @uptime
  if (measured - earlier).abs() <= wobble { earlier } else { measured }
}
