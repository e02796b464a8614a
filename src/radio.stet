// The tasks that work by the clock.
import tasks
import ./clocks
import ./keeper { Desk }

// A sleep doesn't notice that the clock was set or that the machine slept, so none is long.
const longest_sleep = 250ms

// Gives out each slot as it comes, until it's canceled.
pub fn plan_slots() {
  while tasks.sleep(min(Desk.tick(clocks.now()), longest_sleep)) is :woke {}
}
