// The station that the tests of the rules share. Its slot 0 begins as the machine starts.
import ./heat { Model }
import ./slots { Grid, Slot }

pub const grid = Grid { length: 15s, tolerance: 100ms, stop_allowance: 1s }
pub const model = Model { limit: 3000, cooling: 25 }

pub fn slot(number: Int) -> Slot {
  Slot { number, wall: Moment.epoch() + 15s * number, start: 15s * number }
}
