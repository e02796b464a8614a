// Generated runs in which things go wrong, each judged by the audit.
import exec { Exec, Script }
import time
import server/scenarios { HostProcess, main_host, move_clock, run_command, set_disk_fault, wait }
import ../audit { Asked, Quiet, station_options }
import ../slots
import ../turns { Turn }
import ../stage/clients { ask, status, turn_for }
import ../stage/machine { Air, FakeRadio, Tenths, at_station, note, start_daemon }

with scenarios, Air = FakeRadio {}

type Few = Int where 0 <= it <= 2

type Mishap =
  | nothing
  | hang_up
  | terminate
  | crash
  | power_cut
  | pause(Tenths)
  | clock_forward(Tenths)
  | clock_back(Tenths)
  | failing_stops
  | full_disk

// A program asks for a turn, some time passes, another may ask to listen, and then something may go
// wrong.
data Step {
  seconds: Few,
  power: Few,
  slots: slots.Parity,
  listen: Few,
  hold: Bool,
  time: Tenths,
  quiet_slots: Few,
  mishap: Mishap,
}

fn Step.turn(self, name: turns.Name) -> Turn {
  turn_for(name, 1 + @seconds, [100, 60, 5][@power], @slots, @listen, hold: @hold)
}

type Steps = List<Step> where it.size <= 10

fn launch() -> HostProcess {
  note("launch")
  start_daemon(station_options)
}

// The audit has its own record of each turn.
fn ask_and_record(turn: Turn, edit asked: Map<Text, Asked>) -> HostProcess {
  Turn { name, length, watts, slots, listen, .. } = turn
  asked[name] = Asked { seconds: length.seconds(), watts, slots, listen }
  ask(turn, pause: 0s)
}

fn ask_for_quiet(count: Int) -> Quiet? {
  answer = run_command("-d station listen --name ear --count {count}").stdout.trim()
  shown = try answer.strip_prefix("listening until ")
  until = Clock.monotonic() + ((time.parse(shown) else panic("no time")) - Clock.now())
  Quiet { from: until - 2s * count, until }
}

fn suffer(mishap: Mishap, edit daemon: HostProcess, asker: HostProcess) {
  match mishap {
    :nothing => {}
    :hang_up => asker.signal(:kill)
    :terminate => {
      daemon.signal(:term)
      expect daemon.wait_for_exit(1m) is not none
    }
    :crash => daemon.signal(:kill)
    :power_cut => main_host().power_loss()
    :pause(tenths) => main_host().pause(100ms * tenths)
    :clock_forward(tenths) => move_clock(100ms * tenths)
    :clock_back(tenths) => move_clock(-100ms * tenths)
    :failing_stops => for _ in 0..2 { Exec.register_once("unkey", Script { code: 1 }) }
    :full_disk => {
      set_disk_fault(:full, optional: true)
      wait(3s)
      set_disk_fault(:ok)
    }
  }

  if mishap is :terminate | :crash | :power_cut {
    wait(100ms)
    daemon = launch()
  }
}

test "whatever goes wrong, the radio sees no rule broken, and turns are still sent" (steps: Steps) {
  at_station(() => {
    var daemon = launch(), asked = Map<Text, Asked>(), askers = List<HostProcess>()
    var promised = List<Quiet>()
    wait(50ms)
    for number, step in steps {
      askers.push(ask_and_record(step.turn("turn{number}"), edit asked))
      wait(100ms * step.time)
      if step.quiet_slots > 0 and ask_for_quiet(step.quiet_slots) is some(quiet) {
        promised.push(quiet)
      }

      suffer(step.mishap, edit daemon, askers[number])
    }

    scenarios.wait_for(1m, () => status().starts_with("heat"))
    last = ask_and_record(turn_for("last", seconds: 3, watts: 100), edit asked)
    expect last.wait_for_exit(5m) == 0
    for asker in askers { expect asker.wait_for_exit(5m) is not none }
    wait(10s)
    audit.audit(Air.entries(), asked)
    audit.audit_quiet(Air.entries(), asked, promised)
  })
}
