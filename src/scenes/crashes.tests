// What a new daemon makes of a kill or a power cut.
import exec { Exec, Script }
import io
import tasks
import server/scenarios { main_host, set_disk_fault, wait }
import ../audit { station_options }
import ../stage/clients { ask, shows, status, turn_for }
import ../stage/disk { change_files, hold_lock }
import ../stage/machine { Air, FakeRadio, at_station, start_daemon }

with scenarios, Air = FakeRadio {}

test "after a crash during a turn, the stop comes first and the transmitter counts as hot" {
  at_station(() => {
    daemon = start_daemon()
    first = ask(turn_for("first", watts: 100))
    wait(16s)
    daemon.signal(:kill)
    expect first.wait_for_exit(1s) == 1
    _ = start_daemon()
    expect ask(turn_for("second")).wait_for_exit(3m) == 0
    expect Air.heard() == "0 stop, 15 first, 17 stop, 150 second, 159 stop"
  })
}

test "after a crash, a postponement gives the heat that the turn would reach beyond the cap" {
  at_station(() => {
    daemon = start_daemon(station_options)
    _ = ask(turn_for("first", seconds: 5, watts: 70))
    wait(2s)
    daemon.signal(:kill)
    wait(100ms)
    _ = start_daemon(station_options)
    expect shows(status(), "heat: ", 574.0, 576.0)
    second = ask(turn_for("second", seconds: 3, watts: 100))
    wait(2s)
    expect [529, 530, 531].any(from => second.stdout().contains("from {from} J to {from + 300} J"))
  })
}

test "the stop after a crash doesn't wait for the disk to be written" {
  at_station(() => {
    daemon = start_daemon()
    _ = ask(turn_for("first"))
    wait(16s)
    daemon.signal(:kill)
    wait(1s)
    set_disk_fault(:slow(20s))
    _ = start_daemon()
    wait(3m)
    expect Air.heard() == "0 stop, 15 first, 18 stop"
  })
}

test "the cooling since a crash isn't lost by another restart" {
  at_station(() => {
    crashing = start_daemon()
    _ = ask(turn_for("first", watts: 100))
    wait(16s)
    crashing.signal(:kill)
    wait(1s)
    restarted = start_daemon()
    wait(4m)
    restarted.signal(:kill)
    wait(1s)
    _ = start_daemon()
    expect status() == "heat: 0 J of 3000 J\n"
  })
}

test "heat and listening time outlast a kill or a power cut between turns" {
  (listen, watts) = each((2, 5), (0, 225))
  loses_power = each(true, false)
  at_station(() => {
    _ = start_daemon()
    _ = ask(turn_for("first", watts: watts, listen: listen))
    wait(25s)
    if loses_power { main_host().power_loss() } else { main_host().kill() }
    _ = start_daemon()
    expect ask(turn_for("second", watts: watts, listen: listen)).wait_for_exit(2m) == 0
    expect Air.heard() == "0 stop, 15 first, 24 stop, 26 stop, 60 second, 69 stop"
  })
}

test "heat outlasts a power cut, even in a folder that its maker never synced" {
  at_station(() => {
    change_files(() => io.make_private_folders("station", durable: false))
    _ = start_daemon()
    _ = ask(turn_for("first", watts: 100))
    wait(16s)
    main_host().power_loss()
    _ = start_daemon()
    expect shows(status(), "heat: ", 5970.0, 6000.0)
  })
}

test "whatever fails, a stop comes between two turns and replies are heard" {
  at_station(() => {
    daemon = start_daemon()
    _ = ask(turn_for("first", listen: 4))
    wait(13s)
    simulate(() => wait(11s))
    daemon.signal(:kill)
    wait(1s)
    _ = start_daemon()
    expect ask(turn_for("second")).wait_for_exit(3m) == 0

    heard = Air.heard().split_text(", ").map(entry => {
      (second, command) = entry.cut(' ')
      (second.to_int() else panic("no time"), copy (command else panic("no command")))
    })

    expect heard.last_items(3).map(entry => copy entry.1) == ["stop", "second", "stop"]
    if heard.first_where(entry => entry.1 == "first") is some(first) {
      expect heard[heard.size - 2].0 >= first.0 + 75
    }
  })
}

test "a stop doesn't count if the last run's transmit command was alive when it began" {
  at_station(() => {
    Exec.register_once("unkey", Script { steps: [:sleep(2s)] })
    change_files(() => io.make_private_folders("station"))
    _ = tasks.all(
      () => hold_lock(:transmit_lock, 1s),
      () => {
        wait(500ms)
        start_daemon()
      },
    )
    wait(5s)
    expect Air.heard() == "2 stop"
  })
}

test "a daemon that has to exit before the last run's transmit command has ended says so" {
  at_station(() => {
    change_files(() => io.make_private_folders("station"))
    _ = tasks.all(
      () => hold_lock(:transmit_lock, 10s),
      () => {
        wait(500ms)
        daemon = start_daemon()
        daemon.signal(:term)
        expect daemon.wait_for_exit(1s) == 1
        expect daemon.stderr().contains("the transmitter may still be on")
      },
    )
  })
}
