// Saving the state, on a disk that may fail, hang or be locked by another program.
import tasks
import server/scenarios { DiskFault, main_host, run_command, set_disk_fault, start_command, wait }
import ../protocol
import ../stage/clients { ask, listen_command, shows, status, turn_for }
import ../stage/cues { Cue, listen, play, play_despite, short_beacon }
import ../stage/disk { hold_lock, stall_disk }
import ../stage/machine {
  Air, FakeRadio, at_station, mid_slot, slot_time, start_daemon, wait_until,
}

with scenarios, Air = FakeRadio {}

test "a turn is postponed while the disk is full or too slow" {
  (fault, explanation) =
    each((DiskFault.full, "couldn't be recorded"), (DiskFault.slow(1s), "missed"))
  at_station(() => {
    _ = start_daemon()
    beacon = ask(turn_for("beacon"))
    set_disk_fault(fault)
    wait(20s)
    set_disk_fault(:ok)
    expect beacon.wait_for_exit(1m) == 0 and beacon.stdout().contains(explanation)
    expect Air.heard() == "0 stop, 30 beacon, 39 stop"
  })
}

test "a request to listen outlasts a kill or a power cut as soon as it's answered" {
  loses_power = each(false, true)
  at_station(() => {
    _ = start_daemon()
    expect play([(mid_slot(2), listen("contact", 4))]) == ["until 7"]
    if loses_power { main_host().power_loss() } else { main_host().kill() }
    _ = start_daemon()
    expect status() == "heat: 0 J of 3000 J\nlistening: for contact, until {slot_time(7)}\n"
    expect play([(mid_slot(3), :turn(short_beacon))])
      == ["listening 4, listening 5, listening 6, sent 7"]
  })
}

test "programs that ask to listen at the same moment each keep their slots through a crash" {
  counts: List<protocol.ListenCount> = [2, 5, 3]
  at_station(() => {
    _ = start_daemon()
    told = play(counts.map(count => (mid_slot(2), listen("contact", count))))
    expect told[1] == "until 8" and told.all(answer => answer.starts_with("until "))
    main_host().power_loss()
    _ = start_daemon()
    expect status().ends_with("until {slot_time(8)}\n")
  })
}

test "a crash during a turn loses neither its heat nor the slots that were asked for meanwhile" {
  at_station(() => {
    _ = start_daemon()
    _ = ask(turn_for("first", watts: 100, listen: 1))
    wait(16s)
    expect run_command("{listen_command} --count 20").exit_code == 0
    main_host().power_loss()
    _ = start_daemon()
    expect shows(status(), "heat: ", 5970.0, 6000.0)
    expect status().ends_with("listening: for contact, until {slot_time(22)}\n")
  })
}

test "whatever fails, a listener that's told its slots are reserved keeps them" {
  at_station(() => {
    _ = start_daemon()
    asked = Clock.monotonic()
    listener = start_command("{listen_command} --count 4")
    simulate(() => wait(1s))
    is_told = listener.stdout().starts_with("listening")
    main_host().power_loss()
    _ = start_daemon()
    expect not is_told or status().starts_with("heat: 0 J of 3000 J\nlistening: for contact, ")

    // The clock may have been set, so this goes by the time that has really passed.
    expect ask(turn_for("beacon")).wait_for_exit(3m) == 0
    [sent] = Air.entries().filter(entry => entry.command != "stop") else panic("more was sent")
    expect not is_told or sent.at - asked >= 60s
  })
}

test "a request to listen that can't be recorded is refused, and changes nothing" {
  fault = each(DiskFault.full, DiskFault.error, DiskFault.error_after(1))
  at_station(() => {
    _ = start_daemon()
    beacon = ask(turn_for("beacon"))
    set_disk_fault(fault)
    refused = run_command("{listen_command} --count 2")
    expect refused.exit_code == 1
    expect refused.stdout.starts_with("refused: the reservation couldn't be recorded: ")
    expect status() == "heat: 0 J of 3000 J\nwaiting: beacon\n"
    set_disk_fault(:ok)
    expect beacon.wait_for_exit(1m) == 0 and Air.heard() == "0 stop, 15 beacon, 24 stop"
  })
}

test "a disk that hangs under a listener doesn't hold up the stop" {
  at_station(() => {
    _ = start_daemon()
    _ = ask(turn_for("beacon"))
    wait(16s)
    set_disk_fault(:stalled("station"))
    listener = start_command("{listen_command} --count 2")
    wait(10s)
    expect listener.exit_code() is none and Air.heard() == "0 stop, 15 beacon, 24 stop"
    set_disk_fault(:ok)
    expect listener.wait_for_exit(1s) == 0
  })
}

// The beacon is due in slot 3, which begins at 45s.
fn beacon_and_listener(listens_at: Duration, count: protocol.ListenCount = 4) -> List<Cue> {
  [(31s, :turn(short_beacon)), (listens_at, listen("contact", count))]
}

test "a turn that's booked while a reservation is being saved neither starts nor overwrites it" {
  at_station(() => {
    _ = start_daemon()
    (told, _) = tasks.all(
      () => play_despite(
        beacon_and_listener(44.4s),
        44.39s,
        () => stall_disk(until: each(44.7s, 45.05s)),
      ),
      () => {
        wait_until(46s)
        expect scenarios.read_file("station/state.json") is some(state)
          and state.contains("contact")
      },
    )
    expect told == ["listening 3, listening 4, listening 5, listening 6, sent 7", "until 7"]
  })
}

test "a listener is refused if a turn starts while its request is being saved" {
  at_station(() => {
    _ = start_daemon()
    told = play_despite(
      beacon_and_listener(44.9s),
      44.89s,
      () => hold_lock(:folder, each(310ms, 13.11s)),
    )
    expect told[0] == "sent 3" and told[1].starts_with("refused: ")
    wait(1s)
    main_host().kill()
    _ = start_daemon()
    expect status() == "heat: 0 J of 3000 J\n"
  })
}

test "a listener that's refused after its save doesn't come back with a crash during the turn" {
  at_station(() => {
    daemon = start_daemon()
    cues = beacon_and_listener(44.9s, count: 20)
    (told, _) = tasks.all(
      () => play_despite(cues, 44.8s, () => hold_lock(:folder, 500ms)),
      () => {
        wait_until(47s)
        daemon.signal(:kill)
      },
    )
    expect told[0] == "sent 3" and told[1].starts_with("refused: beacon has the transmitter")
    _ = start_daemon()
    expect status() == "heat: 0 J of 3000 J\n" and Air.heard() == "0 stop, 45 beacon, 47 stop"
  })
}

test "a listener is answered even if the daemon is told to exit during its save" {
  at_station(() => {
    daemon = start_daemon()
    set_disk_fault(:stalled("station"))
    first = start_command("{listen_command} --count 2")
    wait(100ms)
    second = start_command("{listen_command} --count 9")
    wait(100ms)
    daemon.signal(:term)
    wait(1s)
    set_disk_fault(:ok)
    expect daemon.wait_for_exit(1s) == 0 and first.wait_for_exit(1s) == 0
    expect second.stdout() == "refused: the daemon is exiting\n"
    _ = start_daemon()
    expect status().ends_with("until {slot_time(3)}\n")
  })
}

test "an exit waits 5 s to save what's left of a reservation, and not at all if there was none" {
  (is_reserved, delay) = each((true, 5s), (false, 0s))
  at_station(() => {
    daemon = start_daemon()
    if is_reserved {
      expect run_command("{listen_command} --count 100").exit_code == 0
    }

    shown = status()
    expect shown.ends_with("until {slot_time(101)}\n") == is_reserved

    wait(1s)
    _ = tasks.all(
      () => hold_lock(:folder, 1m),
      () => {
        wait(100ms)
        signaled = Clock.monotonic()
        daemon.signal(:term)
        expect daemon.wait_for_exit(delay + 100ms) == 0 and Clock.monotonic() - signaled >= delay
      },
    )
    expect daemon.stderr().contains("the state couldn't be saved") == is_reserved
    _ = start_daemon()
    expect status() == shown
  })
}
