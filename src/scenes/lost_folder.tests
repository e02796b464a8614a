// A daemon whose folder, or a lock file in it, is removed, renamed or replaced.
import exec { Exec, Script }
import io
import system
import server/scenarios { run_command, wait }
import ../audit { station_options }
import ../stage/clients { ask, listen_command, shows, status, turn_for }
import ../stage/disk { Part, change_files, stall_disk }
import ../stage/machine { Air, FakeRadio, at_station, slot_start, start_daemon, wait_until }

with scenarios, Air = FakeRadio {}

const loss_report = "station or a lock file in it was removed or replaced"

test "a daemon whose folder is removed leaves the transmitter to the next one" {
  at_station(() => {
    first = start_daemon("--slot 3s")
    expect run_command("{listen_command} --count 1").exit_code == 0
    beacon = ask(turn_for("beacon", seconds: 2))
    change_files(() => io.remove_tree("station"))
    _ = start_daemon("--slot 3s")
    wait(1s)
    expect ask(turn_for("contact", seconds: 2)).wait_for_exit(1m) == 0
    expect Air.heard() == "0 stop, 1 stop, 6 contact, 8 stop"
    expect beacon.stdout().ends_with("refused: the daemon is exiting\n")
    expect first.exit_code() == 1 and first.stderr().contains(loss_report)
    expect status() == "heat: 0 J of 3000 J\n"
  })
}

type Loss = removed | renamed | replaced

fn lose(lost: Part, loss: Loss) {
  change_files(() => {
    path = system.any_path(lost.path)
    if loss is :renamed { io.rename(path, "moved") } else { io.remove_tree(path) }
    if loss is not :replaced { return }
    if lost is :folder { io.make_folders(path) } else { io.save(path, "") }
  })
}

test "however and whenever its folder is lost, a daemon starts no turn, and is gone in 250 ms" (
  lost: Part,
  loss: Loss,
  time: u8,
) {
  at_station(() => {
    daemon = start_daemon(station_options)
    askers = ["a", "b", "c", "d"].map(name => ask(turn_for(name, seconds: 1)))
    lost_at = 1.23s + 20ms * Int(time)
    wait_until(lost_at)
    lose(lost, loss)
    before = Air.entries()
    expect daemon.wait_for_exit(250ms) == 1 and daemon.stderr().contains(loss_report)

    was_keyed = before.last()?.command != "stop"
    later = Air.entries()[before.size..].map(entry => copy entry.command)
    expect later.join(", ") == if was_keyed { "stop" } else { "" }

    // A turn that ends while the loss is being noticed may or may not finish.
    for position, asker in askers {
      (code, left) = (asker.wait_for_exit(1s), 3s + 2s * position - lost_at)
      expect code == 0 and left < 250ms or code == 1 and left > -20ms
    }
  })
}

test "a turn isn't started if the folder is lost an instant before its slot" {
  (lost, loss) = (each(Part.all), each(Loss.all))
  at_station(() => {
    daemon = start_daemon()
    beacon = ask(turn_for("beacon"))
    wait_until(slot_start(1) - 5ms)
    lose(lost, loss)
    expect daemon.wait_for_exit(250ms) == 1 and beacon.wait_for_exit(1s) == 1
    expect Air.heard() == "0 stop"
  })
}

test "a daemon that's slow to leave a lost folder spares the next one's socket and state" {
  (is_starting, loses_only_locks) = (each(false, true), each(false, true))
  at_station(() => {
    slow_stop = Script { steps: [:sleep(4s)] }
    if is_starting { Exec.register_once("unkey", slow_stop) }
    first = start_daemon()
    if not is_starting {
      _ = ask(turn_for("beacon", watts: 100))
      wait(16s)
      Exec.register_once("unkey", slow_stop)
    }

    for lost in Part.all.filter(lost => (lost is not :folder) == loses_only_locks) {
      lose(lost, :removed)
    }

    wait(250ms)
    _ = start_daemon()
    expect run_command("{listen_command} --count 9").exit_code == 0
    state = scenarios.read_file("station/state.json")
    expect first.wait_for_exit(5s) == 1
    expect scenarios.read_file("station/state.json") == state
    expect status().contains("listening: for contact")
  })
}

test "a turn that's cut off by the loss is recorded as at SIGTERM, where no daemon has taken over" {
  lost = each(Part.all)
  at_station(() => {
    daemon = start_daemon()
    _ = ask(turn_for("beacon", watts: 125))
    wait_until(20s)
    lose(lost, :renamed)
    expect daemon.wait_for_exit(250ms) == 1
    if lost is :folder { change_files(() => io.rename("moved", "station")) }
    _ = start_daemon()
    expect shows(status(), "heat: ", 470.0, 500.0)
  })
}

test "a turn isn't started while the disk can't say whether the folder is there" {
  at_station(() => {
    _ = start_daemon()
    beacon = ask(turn_for("beacon"))
    wait_until(slot_start(1) - 100ms)
    stall_disk(until: slot_start(1) + 1s)
    expect beacon.wait_for_exit(1m) == 0 and beacon.stdout().contains("the slot was missed")
    expect Air.heard() == "0 stop, 30 beacon, 39 stop"
  })
}

test "removing state.json alone isn't a loss, and it's there again after the turn" {
  at_station(() => {
    daemon = start_daemon()
    beacon = ask(turn_for("beacon", seconds: 3))
    wait_until(slot_start(1) + 1s)
    change_files(() => io.remove("station/state.json"))
    expect scenarios.read_file("station/state.json") is none
    expect beacon.wait_for_exit(1m) == 0 and Air.heard() == "0 stop, 15 beacon, 18 stop"
    wait(1s)
    expect daemon.exit_code() is none and status() == "heat: 0 J of 3000 J\n"
    expect scenarios.read_file("station/state.json") is not none
  })
}
