// Clock slots. Stations agree on them by the wall clock, which can be set at any moment. Heat and
// replies take real time, so everything else is measured on the time since boot.
must only panic explicitly

// The time since the machine started, including any that it spent asleep.
pub type Uptime = Duration

// Both clocks, read together.
pub data Now { wall: Moment, uptime: Uptime }

pub type SlotLength = Duration where 1s <= it <= 1h, "must be 1s to 1h"
pub type Tolerance = Duration where 10ms <= it <= 500ms, "must be 10ms to 500ms"

// `tolerance` is how long after the beginning of its slot a turn still counts as on time.
pub data Grid { length: SlotLength, tolerance: Tolerance }

// Slots are numbered from the start of 1970, so one of 15s is even at 0 and 30 seconds past the
// minute.
pub data Slot { number: Int, wall: Moment, start: Uptime }

pub type Parity = even | odd | either

pub fn Parity.accepts(self, slot: Slot) -> Bool {
  match self {
    :even => slot.number % 2 == 0
    :odd => slot.number % 2 != 0
    :either => true
  }
}

// Returns the first slot that begins after `time`, on a machine that started at `booted`.
pub fn Grid.next_slot(self, booted: Moment, time: Uptime) -> Slot {
  wall = (booted + time).round_down(@length) + @length
  Slot { number: (wall - Moment.epoch()) / @length, wall, start: wall - booted }
}

// Returns the first slot, from `slot` on, that doesn't begin before `time`.
pub fn Grid.first_from(self, slot: Slot, time: Uptime) -> Slot {
  skipped = max(time - slot.start, 0s).round_up(@length)
  Slot {
    number: slot.number.checked_add(skipped / @length) else panic("slots are numbered from 1970"),
    wall: slot.wall + skipped,
    start: slot.start + skipped,
  }
}

pub type Timing = early | on_time | missed

// Both clocks have to agree that a slot is beginning, so setting one can't let a turn start late.
pub fn Grid.timing(self, slot: Slot, now: Now) -> Timing {
  claim (result is :on_time)
    == (0s <= now.wall - slot.wall <= @tolerance and 0s <= now.uptime - slot.start <= @tolerance)

  by_wall = now.wall - slot.wall
  by_uptime = now.uptime - slot.start
  if max(by_wall, by_uptime) > @tolerance { return :missed }
  if min(by_wall, by_uptime) < 0s { :early } else { :on_time }
}

// The clocks are read one after the other, so the gap between them wobbles by less than this.
const wobble = 5ms

// Returns the wall time at which the machine started. It keeps the earlier answer unless the clock
// has been set, so that listening time ends exactly where a later slot begins.
pub fn Now.booted(self, earlier: Moment) -> Moment {
  measured = @wall - @uptime
  if (measured - earlier).abs() <= wobble { earlier } else { measured }
}
