import unix { Process }
import ./slots { Now, Uptime }

// A pause between the readings of the two clocks would look as if the wall clock had been set.
pub fn now() -> Now {
  claim last Clock.now returned wall and wall == result.wall
  claim after Clock.now returned _ { uptime returned _ }
  claim last uptime returned later and later - result.uptime <= 1ms

  loop {
    earlier = uptime()
    wall = Clock.now()
    if uptime() - earlier <= 1ms { return Now { wall, uptime: earlier } }
  }
}

fn uptime() -> Uptime { 1us * (Process.read_clock(:since_boot) / 1000) }
