// Transmit and stop commands that fail, overrun or leave a process behind.
import exec { Exec, Script }
import server/scenarios { HostProcess, wait }
import ../stage/clients { ask, status, turn_for }
import ../stage/cues { contact_and_beacon, last_over, listen, over, play_despite }
import ../stage/disk { hold_lock, stall_disk }
import ../stage/machine { Air, FakeRadio, at_station, mid_slot, start_daemon }

with scenarios, Air = FakeRadio {}

test "a transmit command that fails or overruns is followed by a stop, and isn't repeated" {
  (script, explanation, stopped) = each(
    (Script { code: 3 }, "exited with 3", 15),
    (Script { runnable: false }, "isn't a program", 15),
    (Script { steps: [:sleep(1h)], ignores_signals: true }, "overran its turn", 24),
  )
  at_station(() => {
    Exec.register_once("key", script)
    _ = start_daemon()
    broken = ask(turn_for("broken"))
    expect ask(turn_for("next")).wait_for_exit(1m) == 0
    expect broken.exit_code() == 1 and broken.stdout().contains(explanation)
    expect Air.heard() == "0 stop, {stopped} stop, 30 next, 39 stop"
  })
}

test "a command that overruns gets SIGTERM after 250 ms, and SIGKILL 100 ms later" {
  (ignores_signals, due) = each((false, 9250ms), (true, 9350ms))
  at_station(() => {
    Exec.register_once("key", Script { steps: [:sleep(1h)], ignores_signals })
    _ = start_daemon()
    expect ask(turn_for("long")).wait_for_exit(1m) == 1

    // The daemon looks at the time every 50 ms.
    stopped = Air.entries()[1].wall
    expect due <= stopped - stopped.round_down(15s) <= due + 60ms
  })
}

// Starts a turn whose command ends at second 55, and which no signal reaches.
fn ask_unkillable() -> HostProcess {
  Exec.register_once("key", Script { steps: [:sleep(40s)] })
  for _ in 0..3 { Exec.signal.answer_next(:done) }
  ask(turn_for("stuck", watts: 26))
}

test "a transmit command that can't be killed is stopped, and keeps the transmitter until it ends" {
  at_station(() => {
    _ = start_daemon()
    stuck = ask_unkillable()
    expect ask(turn_for("next")).wait_for_exit(2m) == 0
    expect stuck.exit_code() == 1 and stuck.stdout().contains("overran its turn")
    expect Air.heard() == "0 stop, 25 stop, 55 stop, 60 next, 69 stop"
  })
}

test "a daemon that has to exit before its transmit command has ended says so" {
  at_station(() => {
    daemon = start_daemon()
    _ = ask_unkillable()
    wait(each(16s, 30s))
    daemon.signal(:term)
    expect daemon.wait_for_exit(5s) == 1
    expect daemon.stderr().contains("the transmitter may still be on")
    _ = start_daemon()
    expect status().starts_with("heat: 597")
  })
}

test "nothing more is sent until the stop command succeeds" {
  at_station(() => {
    _ = start_daemon()
    for _ in 0..10 { Exec.register_once("unkey", Script { code: 1 }) }
    _ = ask(turn_for("first"))
    expect ask(turn_for("second")).wait_for_exit(1m) == 0
    expect Air.heard() == "0 stop, 15 first, 34 stop, 45 second, 54 stop"
  })
}

test "a stop that fails is tried again on time, even if the disk has hung" {
  at_station(() => {
    _ = start_daemon()
    _ = ask(turn_for("beacon"))
    wait(16s)
    for _ in 0..2 { Exec.register_once("unkey", Script { code: 1 }) }
    stall_disk(until: 30s)
    expect Air.heard() == "0 stop, 15 beacon, 26 stop"
  })
}

test "a stop's helper postpones even a follow-up, but holds up no listener" {
  at_station(() => {
    _ = start_daemon()
    cues = contact_and_beacon(over, [(46s, :turn(last_over)), (mid_slot(4), listen("ear", 1))])
    told = play_despite(cues, 35s, () => hold_lock(:stop_lock, 40s))
    expect told[..2] == ["sent 2, holds 4", "listening 3, held 4, listening 5, sent 6"]
    expect told[2].starts_with("busy 4, ") and told[3] == "until 6"
  })
}
