// The simulated machine on which each scene runs the real daemon, with a fake radio.
import sim
import tasks
import server/scenarios { HostProcess, main_host, start_command, wait }
import ../audit { Entry }
import ../main

// The radio notes each command with the second that it came in, counted from the scene's start.
pub shared port Air = FakeRadio { begin, note, entries, heard, set_stop_time, time_to_stop }

pub data FakeRadio {
  start: MonotonicTime = MonotonicTime.distant_past(),
  noted: List<Entry> = [],
  stop_time: Duration = 0s,
}

pub fn FakeRadio.begin(edit self, now: MonotonicTime) { @start = now }
pub fn FakeRadio.note(edit self, take entry: Entry) { @noted.push(entry) }
pub fn FakeRadio.entries(self) -> List<Entry> { copy @noted }
pub fn FakeRadio.set_stop_time(edit self, time: Duration) { @stop_time = time }
pub fn FakeRadio.time_to_stop(self) -> Duration { @stop_time }

pub fn FakeRadio.heard(self) -> Text {
  @noted.map(entry => "{(entry.at - @start).seconds()} {entry.command}").join(", ")
}

pub fn note(command: Str) {
  Air.note(Entry { command, at: Clock.monotonic(), wall: Clock.now() })
}

fn radio_program(program: Str) -> u8 {
  if program == "unkey" {
    _ = tasks.sleep(Air.time_to_stop())
    note("stop")
    return 0
  }

  note("{Env.get("TX_NAME") else panic("no name")}")

  // A number as the message holds the daemon up for that many milliseconds while it starts this.
  if Env.get("TX_MESSAGE")?.to_int() is some(ms) { main_host().pause(1ms * ms) }
  _ = tasks.sleep(1s * (Env.get("TX_SECONDS")?.to_int() else panic("no length")))
  0
}

// Each scene begins here, on the minute. Its times are counted from then, and so are its slots, at
// their default length. So slot 2 is even, and begins at 30s.
const scene_start = Moment.from_seconds(1_803_891_660)

pub fn slot_start(number: Int) -> Duration { 15s * number }
pub fn mid_slot(number: Int) -> Duration { slot_start(number) + 7.5s }
pub fn slot_time(number: Int) -> Moment { scene_start + slot_start(number) }
pub fn slot_number(wall: Moment) -> Int { (wall - scene_start) / 15s }
pub fn wait_until(time: Duration) { wait(scene_start + time - Clock.now()) }

// Tenths of a second, for generated times.
pub type Tenths = Int where 0 <= it <= 30

pub fn at_station(scene: fn()) { at_station_with(main.main, scene) }

pub fn at_station_with(program: concurrent fn() -> u8, scene: fn()) {
  sim.set_max_delay(1ms)
  scenarios.run(program, autostart: false, other_programs: radio_program, () => {
    Air.begin(Clock.monotonic() + (scene_start - Clock.now()))
    wait_until(0s)
    scene()
  })
}

pub const serve_command = "-d station serve --transmit key --stop unkey"

pub fn start_daemon(options: Str = "") -> HostProcess {
  daemon = start_command("{serve_command} {options}")
  wait(1s)
  daemon
}
