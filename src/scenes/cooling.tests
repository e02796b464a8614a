// Waiting for the transmitter to cool, and stops that take longer than their allowance.
import exec { Exec, Script }
import json
import server/scenarios { wait }
import ../audit { station_options }
import ../stage/clients { ask, exchange, shows, turn_for }
import ../stage/machine { Air, FakeRadio, at_station, start_daemon }

with scenarios, Air = FakeRadio {}

test "a turn waits until the transmitter has cooled" {
  at_station(() => {
    _ = start_daemon()
    _ = ask(turn_for("first", watts: 225))
    second = ask(turn_for("second", watts: 225))
    expect second.wait_for_exit(2m) == 0
    expect Air.heard() == "0 stop, 15 first, 24 stop, 60 second, 69 stop"
    expect second.stdout().count("and the limit is 3000 J") == 2
  })
}

test "the heat limit and the cooling are the operator's" {
  at_station(() => {
    _ = start_daemon("--heat-limit 1000 --cooling 10")
    _ = ask(turn_for("first", watts: 100))
    expect ask(turn_for("second", watts: 100)).wait_for_exit(3m) == 0
    expect Air.heard() == "0 stop, 15 first, 24 stop, 105 second, 114 stop"
  })
}

test "a slow stop adds heat, and takes nothing from the listening slots" {
  // After a prompt stop, the second turn would be sent at 45 in both cases.
  (listen, watts, next_start) = each((1, 5, 60), (0, 200, 105))
  at_station(() => {
    _ = start_daemon()
    for _ in 0..7 { Exec.register_once("unkey", Script { code: 1 }) }
    _ = ask(turn_for("first", watts: watts, listen: listen))
    expect ask(turn_for("second", watts: watts, listen: listen)).wait_for_exit(3m) == 0
    expect Air.heard() == "0 stop, 15 first, 31 stop, {next_start} second, {next_start + 9} stop"
  })
}

test "a slow stop that's allowed for doesn't overheat the transmitter" {
  at_station(() => {
    daemon = start_daemon("{station_options} --stop-allowance 4s")
    Air.set_stop_time(3s)
    expect ask(turn_for("strong", seconds: 2, watts: 76)).stdout()
      == "refused: 2s at 76 W would overheat even a cold transmitter\n"
    weaker = ask(turn_for("weaker", seconds: 2, watts: 75))
    expect weaker.wait_for_exit(1m) == 0
    expect shows(weaker.stdout(), "finished, with the heat at ", 250.0, 251.0)
    expect not weaker.stdout().contains("late") and not daemon.stderr().contains("late")
  })
}

test "a slow stop that isn't allowed for is reported to the client and in the log" {
  at_station(() => {
    daemon = start_daemon(station_options)
    Air.set_stop_time(3s)
    strong = ask(turn_for("strong", seconds: 2, watts: 125))
    expect strong.wait_for_exit(1m) == 0
    expect shows(strong.stdout(), "with the heat at ", 500.0, 502.0)
    expect shows(strong.stdout(), "finished late by ", 2.0, 2.02)
    expect shows(daemon.stderr(), "turn strong: ended late by ", 2.0, 2.02)
    expect daemon.stderr().contains("--stop-allowance")
  })
}

test "a turn that ends late is logged even if it failed, or its client has gone" {
  hangs_up = each(false, true)
  at_station(() => {
    daemon = start_daemon()
    Exec.register_once("key", Script { code: 3, steps: [:sleep(9s)] })
    Air.set_stop_time(3s)
    broken = ask(turn_for("broken"))
    wait(24s)
    if hangs_up { broken.signal(:kill) }
    wait(5s)
    expect hangs_up or broken.stdout().ends_with("failed: the transmit command exited with 3\n")
    expect shows(daemon.stderr(), "turn broken: ended late by ", 2.0, 2.02)
    expect daemon.stderr().contains("--stop-allowance")
  })
}

test "the allowance may be from 1s to 10s" {
  (allowance, exit_code) =
    each<(Str, Int?)>(("999ms", 2), ("1s", none), ("10s", none), ("10001ms", 2))
  at_station(() => {
    expect start_daemon("--stop-allowance {allowance}").exit_code() == exit_code
  })
}

test "a turn waits until there's room for the heat of its allowance" {
  at_station(() => {
    _ = start_daemon("--stop-allowance 6s")
    _ = ask(turn_for("first", watts: 225))
    second = ask(turn_for("second", watts: 225))
    expect second.wait_for_exit(2m) == 0

    // It's planned at the whole 3,000 J, and the first turn's 1,800 J take 72s to leave.
    expect Air.heard() == "0 stop, 15 first, 24 stop, 105 second, 114 stop"
    expect shows(second.stdout(), " J to ", 4650.0, 4655.0)
  })
}

type HalfSeconds = Int where 2 <= it <= 20
type ShortSeconds = Int where 1 <= it <= 3
type UpTo6 = Int where 0 <= it <= 6
type StopSteps = Int where 0 <= it <= 30

// Each failed stop costs a second, and the one that succeeds takes up to 4.5s of its 5s.
data SlowTurn { seconds: ShortSeconds, power: UpTo6, failed_stops: UpTo6, stop_steps: StopSteps }

fn SlowTurn.stop_time(self) -> Duration { 25ms + 150ms * @stop_steps }

type SlowTurns = List<SlowTurn> where it.size <= 6

test "a turn that's stopped in time doesn't overheat, and any other is told how late it was" (
  half_seconds: HalfSeconds?,
  slow_turns: SlowTurns,
) {
  allowance = 500ms * (half_seconds else 2)
  option: Text = if half_seconds is none { "" } else { "--stop-allowance {allowance}" }
  at_station(() => {
    daemon = start_daemon("{station_options} {option}")
    var millijoules = 0, late_turns = 0
    for turn in slow_turns {
      (seconds, watts) = (turn.seconds, [125, 100, 75, 60, 50, 45, 5][turn.power])
      for _ in 0..turn.failed_stops { Exec.register_once("unkey", Script { code: 1 }) }
      Air.set_stop_time(turn.stop_time())
      answers = exchange(:turn(turn_for("cq", seconds, watts)))
      ending = json.parse(answers.last() else panic("no answer"))
      is_too_strong = (watts - 25) * (1s * seconds + allowance).ms() > 300_000
      expect ending.at("event").text() == (if is_too_strong { "refused" } else { "finished" })
      if is_too_strong { continue }

      entries = Air.entries()
      [rested, keyed, stopped] = entries.last_items(3) else panic("it wasn't sent")
      millijoules = max(millijoules - 25 * (keyed.at - rested.at).ms(), 0)
      millijoules = (millijoules + (watts - 25) * (stopped.at - keyed.at).ms()).clamp(0, 600_000)
      late = stopped.wall - (keyed.wall.round_down(2s) + 1s * seconds + allowance)
      told = ending.at("late_seconds").opt_float()
      if late <= 0s {
        expect millijoules <= 300_000 and told is none
      } else {
        expect told is some(amount) and 0.0 <= amount - late.float_seconds() <= 0.01
        late_turns += 1
      }

      expect daemon.stderr().count("--stop-allowance") == late_turns
    }
  })
}
