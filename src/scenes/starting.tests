// Starting the daemon, and telling it to exit.
import exec { Exec, Script }
import unix { SignalKind }
import server/scenarios {
  CommandResult, run_command, set_disk_fault, start_command, wait, write_file,
}
import ../stage/clients { ask, status, turn_for }
import ../stage/machine { Air, FakeRadio, Tenths, at_station, serve_command, start_daemon }

with scenarios, Air = FakeRadio {}

test "the daemon begins by stopping the transmitter, and a second copy leaves it alone" {
  at_station(() => {
    daemon = start_daemon()
    expect run_command(serve_command)
      == CommandResult { exit_code: 1, stderr: "slotkeeper: another daemon is using station\n" }
    daemon.signal(:term)
    expect daemon.wait_for_exit(1s) == 0
    expect Air.heard() == "0 stop"
  })
}

test "the transmitter is stopped even if the daemon's folder can't be used" {
  at_station(() => {
    write_file("station", "not a folder")
    expect run_command(serve_command).exit_code == 1
    expect Air.heard() == "0 stop"
  })
}

test "a stop command that fails or hangs is run again, and the daemon waits for it" {
  at_station(() => {
    Exec.register_once("unkey", Script { code: 1, steps: [:stderr("no port")] })
    Exec.register_once("unkey", Script { steps: [:sleep(1h)] })
    daemon = start_daemon()
    expect daemon.stderr() == "the stop command failed with exit code 1: \"no port\"\n"
    asked = run_command("-d station status")
    expect asked.exit_code == 1 and asked.stderr.contains("can't reach the daemon")
    wait(10s)
    expect Air.heard() == "7 stop" and daemon.stderr().contains("ready")
  })
}

test "a damaged state file is reported, after the stop" {
  at_station(() => {
    start_daemon().signal(:term)
    wait(1s)
    write_file("station/state.json", "damaged")
    again = run_command(serve_command)
    expect again.exit_code == 1 and again.stderr.contains(`state.json" is damaged`)
    expect Air.heard() == "0 stop, 2 stop"
  })
}

test "a daemon that has to exit without a successful stop says so" {
  at_station(() => {
    Exec.register("unkey", Script { code: 1 })
    daemon = start_daemon()
    daemon.signal(:term)
    expect daemon.wait_for_exit(5s) == 1
    expect daemon.stderr().contains("the transmitter may still be on")
  })
}

test "a daemon that's told to exit while it starts exits with 0, after its stop" (time: Tenths) {
  at_station(() => {
    Exec.register_once("unkey", Script { code: 1 })
    set_disk_fault(:slow(300ms))
    daemon = start_command(serve_command)
    wait(50ms + 100ms * time)
    daemon.signal(:term)
    expect daemon.wait_for_exit(10s) == 0
    expect Air.heard() == "1 stop"
  })
}

test "a daemon that's told to exit tries the stop command three times" {
  (failures, exit_code) = each((2, 0), (3, 1))
  at_station(() => {
    daemon = start_daemon()
    _ = ask(turn_for("beacon"))
    wait(16s)
    for _ in 0..failures { Exec.register_once("unkey", Script { code: 1 }) }
    daemon.signal(:term)
    expect daemon.wait_for_exit(5s) == exit_code
    expect daemon.stderr().count("the stop command failed") == failures
  })
}

test "a turn is cut off when its client hangs up or the daemon is told to exit" {
  at_station(() => {
    daemon = start_daemon()
    beacon = ask(turn_for("beacon"))
    wait(16s)
    expect status().contains("sending: beacon")
    each(daemon, beacon).signal(each(:int, :term, :hup, :quit))
    wait(30s)
    expect Air.heard() == "0 stop, 15 beacon, 17 stop"
  })
}

test "a stray signal cuts off the turn, stops the transmitter and ends the daemon" {
  named: List<SignalKind> = [:usr1, :usr2, :alrm, :vtalrm, :prof, :xcpu, :io, :pwr]
  signal = each(named + SignalKind.all.filter(kind => kind.name.starts_with("rt")))
  at_station(() => {
    daemon = start_daemon()
    beacon = ask(turn_for("beacon", seconds: 2))
    wait(14.25s)
    daemon.signal(signal)
    expect daemon.wait_for_exit(1s) == 0 and beacon.wait_for_exit(1s) == 1
    expect beacon.stdout().ends_with("failed: the daemon is exiting\n")
    expect Air.heard() == "0 stop, 15 beacon, 15 stop"
  })
}
