// How much of a reservation is left after a reboot.
import json
import unix { FakeProcess, Process }
import server/scenarios { main_host, start_command, wait }
import ../clocks
import ../main
import ../protocol { Event }
import ../stage/clients { ask, exchange, listen_command, status, turn_for }
import ../stage/machine { Air, FakeRadio, at_station_with, start_daemon }

with scenarios, Air = FakeRadio {}, Boot = FakeBoot {}

// The simulated machine's uptime goes on through a power cut, so these tests shift it.
shared port Boot = FakeBoot { set_shift, uptime_shift }

type FakeBoot { shift: Duration = 0s }

fn FakeBoot.set_shift(edit self, shift: Duration) { @shift = shift }
fn FakeBoot.uptime_shift(self) -> Duration { @shift }

fn main_with_shifted_uptime() -> u8 {
  with Process = FakeProcess { time_asleep: Boot.uptime_shift() } { main.main() }
}

fn set_uptime(uptime: Duration) {
  Boot.set_shift(uptime - with Process = FakeProcess {} { clocks.now().uptime })
}

fn after_a_day_up(scene: fn()) {
  at_station_with(main_with_shifted_uptime, () => {
    set_uptime(24h)
    scene()
  })
}

fn reboot(boot_time: Duration) {
  main_host().power_loss()
  wait(boot_time)
  set_uptime(boot_time)
}

fn listening_until() -> Moment? {
  :status(shown) = json.decode<Event>(exchange(:status)[0]) else panic("no status")
  shown.listening_until
}

fn reserve_slots(count: Int, follows_turn: Bool) -> Moment {
  asker = if follows_turn {
    ask(turn_for("contact", seconds: 1, listen: count))
  } else {
    start_command("{listen_command} --count {count}")
  }

  expect asker.wait_for_exit(1m) == 0
  listening_until() else panic("nothing is reserved")
}

test "a reboot doesn't bring back listening that had run out" {
  after_a_day_up(() => {
    _ = start_daemon("--slot 1s")
    end = reserve_slots(1000, follows_turn: each(false, true))
    wait(end + 1s - Clock.now())
    reboot(1m)
    _ = start_daemon("--slot 1s")
    expect status() == "heat: 0 J of 3000 J\n"
    beacon = ask(turn_for("beacon"))
    expect beacon.wait_for_exit(1m) == 0 and not beacon.stdout().contains("postponed")
  })
}

test "after a clean exit, a reboot brings back only the listening that was left" {
  after_a_day_up(() => {
    daemon = start_daemon("--slot 1s")
    end = reserve_slots(1000, follows_turn: each(false, true))
    wait(end - 10m - Clock.now())
    daemon.signal(:term)
    expect daemon.wait_for_exit(1s) == 0
    reboot(1m)
    _ = start_daemon("--slot 1s")
    expect listening_until() is some(until) and end <= until < end + 100ms
  })
}

type OutageSteps = Int where 0 <= it <= 30

data Outage {
  follows_turn: Bool,
  restarts_first: Bool,
  run_steps: OutageSteps,
  exits_cleanly: Bool,
  boot_steps: OutageSteps,
  is_uptime_short: Bool,  // The new uptime may then pass the old, which hides the reboot.
}

fn Outage.run_time(self) -> Duration { 300ms * @run_steps }
fn Outage.boot_time(self) -> Duration { 200ms * @boot_steps }

test "whenever a reboot comes, it neither shortens listening nor brings back what was over" (
  outage: Outage,
) {
  after_a_day_up(() => {
    if outage.is_uptime_short { set_uptime(0s) }
    var daemon = start_daemon("--slot 1s")
    end = reserve_slots(5, outage.follows_turn)
    if outage.restarts_first {
      daemon.signal(:term)
      expect daemon.wait_for_exit(1s) == 0
      daemon = start_daemon("--slot 1s")
    }

    wait(outage.run_time())
    knew_the_time = outage.exits_cleanly or Clock.now() >= end + 1s
    if outage.exits_cleanly {
      daemon.signal(:term)
      expect daemon.wait_for_exit(1s) == 0
    }

    (was_listening, boot_time) = (Clock.now() < end, outage.boot_time())
    reboot(boot_time)
    _ = start_daemon("--slot 1s")
    quiet_until = listening_until() else Clock.now()
    expect quiet_until >= end - 1ms  // The clocks are only read to within that.
    latest = if outage.is_uptime_short and was_listening { end + boot_time } else { end }
    if knew_the_time { expect quiet_until < max(latest, Clock.now()) + 100ms }
  })
}
