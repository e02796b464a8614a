import unix { Process }
import ./slots { Now }

pub fn now() -> Now {
  uptime = 1us * (Process.read_clock(:since_boot) / 1000)
  Now { wall: Clock.now(), uptime }
}
