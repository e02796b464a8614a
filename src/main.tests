// These tests run the real daemon and its clients on a simulated machine, with a fake radio.
import exec { Script }
import system
import server/scenarios {
  CommandResult, DiskFault, main_host, run_command, set_disk_fault, start_command, wait,
}
import ./audit { station_options }
import ./protocol { Request }
import ./turns { Turn }
import ./stage/clients { ask, exchange, exchange_text, listen_command, shows, status, turn_for }
import ./stage/cues {
  Cue, contact_and_beacon, last_over, listen, long_beacon, over, play, play_despite, short_beacon,
}
import ./stage/disk { Part, change_files, hold_lock, stall_disk }
import ./stage/machine {
  Air, FakeRadio, at_station, mid_slot, slot_start, slot_time, start_daemon, wait_until,
}

with scenarios, Air = FakeRadio {}

test "a turn is postponed while the disk is full or too slow" {
  (fault, explanation) =
    each((DiskFault.full, "couldn't be recorded"), (DiskFault.slow(1s), "missed"))
  at_station(() => {
    _ = start_daemon()
    beacon = ask(turn_for("beacon"))
    set_disk_fault(fault)
    wait(20s)
    set_disk_fault(:ok)
    expect beacon.wait_for_exit(1m) == 0 and beacon.stdout().contains(explanation)
    expect Air.heard() == "0 stop, 30 beacon, 39 stop"
  })
}

test "a contact keeps every second slot, even if its overs finish late" {
  stop_time = each(0s, 2s)
  at_station(() => {
    daemon = start_daemon()
    Air.set_stop_time(stop_time)
    told = play(contact_and_beacon(over, [
      (mid_slot(3), :turn(over)),
      (mid_slot(5), :turn(last_over)),
      (mid_slot(3), :status),
    ]))
    expect told == [
      "sent 2, holds 4",
      "listening 3, held 4, listening 5, held 6, listening 7, sent 8",
      "sent 4, holds 6",
      "sent 6",
      "contact holds 4",
    ]
    expect daemon.stderr().count("contact: finished late") == (if stop_time == 0s { 0 } else { 3 })
  })
}

test "with no follow-up, the held slot is given out as usual" {
  (first, told) = each<(Turn, List<Text>)>(
    (over, ["sent 2, holds 4", "listening 3, sent 4"]),
    (Turn { ..over, listen: 2 }, ["sent 2, holds 6", "listening 3, listening 4, held 5, sent 6"]),
    (Turn { ..over, listen: 0, slots: :either }, ["sent 2, holds 4", "held 3, sent 4"]),
  )
  at_station(() => {
    _ = start_daemon()
    expect play(contact_and_beacon(first)) == told
  })
}

test "an over that's asked for after the held slot was given out joins the queue" {
  at_station(() => {
    _ = start_daemon()
    told = play(contact_and_beacon(over, [(slot_start(4) - 200ms, :turn(over))]))
    expect told[1] == "listening 3, sent 4"
    expect told[2].starts_with("missed 4, ") and told[2].contains("sent 12")
  })
}

test "an over that fails begins no hold" {
  at_station(() => {
    _ = start_daemon()
    Exec.register_once("key", Script { code: 1, steps: [:sleep(12s)] })
    told = play(contact_and_beacon(over, [(mid_slot(3), :turn(over))]))
    expect told[0] == "sent 2, failed: the transmit command exited with 1"
    expect told[1] == "listening 3, sent 4" and told[2].contains("sent 12")
  })
}

test "a turn of the holder's that can't use the held slot isn't its follow-up" {
  at_station(() => {
    _ = start_daemon()
    odd = Turn { ..last_over, slots: :odd }
    told = play(contact_and_beacon(over, [(46s, :turn(odd)), (mid_slot(3), :turn(last_over))]))
    expect told[1] == "listening 3, held 4, listening 5, sent 6"
    expect told[2].starts_with("parity 4, ") and told[2].ends_with("sent 15")
    expect told[3] == "sent 4"
  })
}

test "send asks for a hold, and the commands show it" {
  at_station(() => {
    _ = start_daemon()
    contact = ask(turn_for("contact", hold: true))
    beacon = ask(turn_for("beacon"))
    expect contact.wait_for_exit(1m) == 0
    slot = "the slot at 2027-03-01T09:01:45.000Z"
    expect contact.stdout().ends_with("finished, with the heat at 0 J; {slot} is held\n")
    expect status().contains("\nheld: for contact, {slot}\n")
    expect exchange(:status)[0]
      .contains(`"held_for":"contact","held_slot":"2027-03-01T09:01:45.000Z"`)

    expect beacon.wait_for_exit(1m) == 0
    expect beacon.stdout().contains("from 2027-03-01T09:01:30.000Z: contact holds {slot}\n")
    expect status() == "heat: 0 J of 3000 J\n"
  })
}

test "a contact gives way once the oldest turn has waited through the limit of holds" {
  at_station(() => {
    _ = start_daemon("--hold-limit 2")
    told = play(
      contact_and_beacon(over, [3, 5, 7].map(number => (mid_slot(number), Request.turn(over))))
    )
    expect told[..4] == [
      "sent 2, holds 4",
      "listening 3, held 4, listening 5, held 6, listening 7, sent 8",
      "sent 4, holds 6",
      "sent 6, beacon has waited through 2 holds, which is the limit",
    ]
    expect told[4].ends_with("sent 16, holds 18")
  })
}

test "the limit is 6 by default, and send shows a refused hold and exits with 0" {
  at_station(() => {
    _ = start_daemon()
    for number in 1..=10 {
      contact = ask(turn_for("contact", hold: true))
      if number == 4 { _ = ask(turn_for("beacon")) }  // The first three holds count against nobody.
      expect contact.wait_for_exit(1m) == 0
      refusal = "; no hold: beacon has waited through 6 holds, which is the limit\n"
      expect contact.stdout().ends_with(if number < 10 { " is held\n" } else { refusal })
    }
  })
}

test "the limit of holds may be from 1 to 100" {
  (limit, exit_code) = each<(Int, Int?)>((0, 2), (1, none), (100, none), (101, 2))
  at_station(() => {
    expect start_daemon("--hold-limit {limit}").exit_code() == exit_code
  })
}

test "a request whose hold isn't true or false is refused" {
  at_station(() => {
    _ = start_daemon()
    request = `{"request":"turn","name":"contact","seconds":12,"watts":50,"hold":"yes"}` + "\n"
    expect exchange_text(request) is [answer] and answer.starts_with(`{"event":"refused",`)
  })
}

const hot_over = Turn { ..over, watts: 200 }

test "while a follow-up is too hot, every second slot is held for it" {
  at_station(() => {
    _ = start_daemon()
    expect play(contact_and_beacon(hot_over, [
      (mid_slot(3), :turn(hot_over)),
      (mid_slot(5), :status),
    ]))
      == [
        "sent 2, holds 4",
        "listening 3, held 4, held 5, held 6, held 7, held 8, listening 9, sent 10",
        "heat 4, parity 5, heat 6, parity 7, sent 8, holds 10",
        "contact holds 6",
      ]
  })
}

test "a follow-up that's still too hot at the limit of holds loses the slot" {
  at_station(() => {
    _ = start_daemon("--hold-limit 2")
    told = play(contact_and_beacon(hot_over, [(mid_slot(3), :turn(hot_over))]))
    expect told[1] == "listening 3, held 4, held 5, sent 6"
    expect told[2].starts_with("heat 4, parity 5, busy 6, ") and told[2].contains("sent 14")
  })
}

// The second over is asked for in the middle of slot 3.
fn two_overs_and_beacon(first: Turn = over) -> List<Cue> {
  contact_and_beacon(first, [(mid_slot(3), :turn(last_over))])
}

test "a hold ends if its slot is missed, whether or not the follow-up had been given it" {
  (until_frozen, reason) = each((0s, "missed"), (7.2s, "held"))
  at_station(() => {
    _ = start_daemon()
    told = play_despite(two_overs_and_beacon(), mid_slot(3) + 100ms, () => {
      wait(until_frozen)
      main_host().pause(15s - until_frozen)
    })

    expect told[1] == "listening 3, {reason} 4, sent 5"
    expect told[2].starts_with("missed 4, parity 5, busy 6, ") and told[2].ends_with("sent 14")
  })
}

test "a hold outlasts a missed slot that comes before its own" {
  at_station(() => {
    _ = start_daemon()
    cues = two_overs_and_beacon(Turn { ..over, listen: 2 })
    told = play_despite(cues, mid_slot(3) + 100ms, () => main_host().pause(15s))
    expect told[1] == "listening 3, missed 4, held 5, held 6, listening 7, sent 8"
    expect told[2] == "missed 4, parity 5, sent 6"
  })
}

test "a follow-up that can't be recorded goes back to its place, with no hold" {
  at_station(() => {
    _ = start_daemon()
    told = play_despite(two_overs_and_beacon(), mid_slot(3) + 100ms, () => {
      set_disk_fault(:full)
      wait(10s)
      set_disk_fault(:ok)
      expect not status().contains("held: ")
    })

    expect told[1] == "listening 3, held 4, sent 5"
    expect told[2].starts_with("disk 4, parity 5, busy 6, ") and told[2].ends_with("sent 14")
  })
}

test "a restart ends a hold, and keeps the listening" {
  at_station(() => {
    daemon = start_daemon()
    expect play([(25s, :turn(over))]) == ["sent 2, holds 4"]
    wait_until(46s)
    daemon.signal(each(:term, :kill))
    wait(1s)
    _ = start_daemon()
    expect status().ends_with(" J\nlistening: for contact, until 2027-03-01T09:02:00.000Z\n")
    expect play([(50s, :turn(long_beacon)), (mid_slot(3), :turn(over))])[0] == "sent 4"
  })
}

test "a waiting turn keeps its place while slots are reserved, even if it's the listener's" {
  turn = Turn { ..short_beacon, name: each("beacon", "contact"), slots: :even }
  at_station(() => {
    _ = start_daemon()
    expect play([(31s, :turn(turn)), (mid_slot(3), listen("contact", 1))])
      == ["parity 3, listening 4, parity 5, sent 6", "until 5"]
  })
}

test "another request to listen counts afresh, under its own name" {
  at_station(() => {
    daemon = start_daemon()
    told = play([
      (mid_slot(2), listen("contact", 2)),
      (mid_slot(2) + 1s, :turn(short_beacon)),
      (mid_slot(4), listen("message", 2)),
    ])
    expect told
      == ["until 5", "listening 3, listening 4, listening 5, listening 6, sent 7", "until 7"]
    for number in 3..=6 {
      name = if number <= 4 { "contact" } else { "message" }
      expect daemon.stderr()
        .contains("{slot_time(number)}: the slot is reserved for replies to {name}\n")
    }
  })
}

test "a request to listen adds to the listening that follows a turn" {
  at_station(() => {
    _ = start_daemon()
    call = turn_for("contact", seconds: 12, watts: 50, listen: 1)
    expect play([
      (25s, :turn(call)),
      (31s, :turn(short_beacon)),
      (mid_slot(3), listen("contact", 1)),
    ]) == ["sent 2", "listening 3, listening 4, sent 5", "until 5"]
  })
}

test "the transmitter cools as usual while a listener has it" {
  at_station(() => {
    _ = start_daemon()
    hot = Request.turn(Turn { ..short_beacon, watts: 200 })
    expect play([(25s, copy hot), (mid_slot(3), listen("contact", 1)), (mid_slot(3) + 1s, hot)])
      == ["sent 2", "until 5", "listening 4, heat 5, heat 6, sent 7"]
  })
}

test "a request to listen outlasts a kill or a power cut as soon as it's answered" {
  loses_power = each(false, true)
  at_station(() => {
    _ = start_daemon()
    expect play([(mid_slot(2), listen("contact", 4))]) == ["until 7"]
    if loses_power { main_host().power_loss() } else { main_host().kill() }
    _ = start_daemon()
    expect status() == "heat: 0 J of 3000 J\nlistening: for contact, until {slot_time(7)}\n"
    expect play([(mid_slot(3), :turn(short_beacon))])
      == ["listening 4, listening 5, listening 6, sent 7"]
  })
}

test "a request to listen needs a name and a count from 1 to 1,000, and nothing else" {
  at_station(() => {
    _ = start_daemon()
    wait_until(mid_slot(2))
    for fields in [
      `"name":"contact","count":0`,
      `"name":"contact","count":1001`,
      `"name":"contact"`,
      `"count":2`,
      `"name":"two words","count":2`,
      `"name":"contact","count":2,"slots":"even"`,
    ] {
      expect exchange_text(`{"request":"listen",` + fields + "}\n") is [answer]
        and answer.starts_with(`{"event":"refused","explanation":`)
    }

    expect status() == "heat: 0 J of 3000 J\n"
    expect exchange_text(`{"request":"listen","name":"contact","count":1000}` + "\n")
      == [`{"event":"listening","listening_until":"` + "{slot_time(1003)}\"}"]
  })
}

test "listen keeps the next slots quiet, and sends nothing" {
  at_station(() => {
    _ = start_daemon()
    wait_until(mid_slot(2))
    until = slot_time(5)
    expect run_command("{listen_command} --count 2")
      == CommandResult { exit_code: 0, stdout: "listening until {until}\n" }

    wait(1s)
    beacon = ask(turn_for("beacon", seconds: 12))
    wait_until(mid_slot(3))
    explanation = "the slot is reserved for replies to contact"
    expect status()
      == "heat: 0 J of 3000 J\nlistening: for contact, until {until}\nwaiting: beacon ({explanation})\n"
    expect beacon.wait_for_exit(1m) == 0
    expect beacon.stdout() == """
      queued, with 0 ahead
      postponed from {slot_time(3)}: {explanation}
      postponed from {slot_time(4)}: {explanation}
      started at {until}
      finished, with the heat at 0 J

      """
    expect Air.heard() == "0 stop, 75 beacon, 87 stop"
  })
}

test "listen exits with 2 for a wrong option" {
  options =
    each("--name contact --count 0", "--name contact --count 1001", "--name contact", "--count 2")
  at_station(() => {
    _ = start_daemon()
    expect run_command("-d station listen {options}").exit_code == 2
    expect status() == "heat: 0 J of 3000 J\n"
  })
}

test "a request to listen that can't be recorded is refused, and changes nothing" {
  fault = each(DiskFault.full, DiskFault.error, DiskFault.error_after(1))
  at_station(() => {
    _ = start_daemon()
    beacon = ask(turn_for("beacon"))
    set_disk_fault(fault)
    refused = run_command("{listen_command} --count 2")
    expect refused.exit_code == 1
    expect refused.stdout.starts_with("refused: the reservation couldn't be recorded: ")
    expect status() == "heat: 0 J of 3000 J\nwaiting: beacon\n"
    set_disk_fault(:ok)
    expect beacon.wait_for_exit(1m) == 0 and Air.heard() == "0 stop, 15 beacon, 24 stop"
  })
}

test "a request to listen takes a slot that has just been given out" {
  at_station(() => {
    _ = start_daemon()
    strong = Turn { ..short_beacon, watts: 200 }
    told = play([
      (31s, :turn(strong)),
      (32s, :turn(short_beacon)),
      (slot_start(3) - 200ms, listen("contact", 1)),
    ])
    expect told == ["listening 3, sent 4", "busy 3, busy 4, sent 5", "until 4"]
    expect Air.heard() == "0 stop, 60 beacon, 72 stop, 75 beacon, 87 stop"
  })
}

test "a turn on the air is left alone, and a listener is refused if it reaches the next slot" {
  refusal = "refused: beacon has the transmitter, and may not be off it by {slot_time(3)}"
  (length, answer, next) = each<(Duration, Text, Text)>(
    (14s, "until 5", "listening 3, listening 4, sent 5"),
    (20s, refusal, "busy 3, sent 4"),
  )
  at_station(() => {
    _ = start_daemon()
    told = play([
      (25s, :turn(Turn { ..short_beacon, length })),
      (31s, :turn(short_beacon)),
      (mid_slot(2), listen("contact", 2)),
    ])
    expect told == ["sent 2", next, answer]
  })
}

test "a smaller count gives no slot back" {
  at_station(() => {
    _ = start_daemon()
    told = play([
      (31s, listen("contact", 3)),
      (32s, :turn(short_beacon)),
      (mid_slot(3), listen("message", 1)),
    ])
    expect told == ["until 6", "listening 3, listening 4, listening 5, sent 6", "until 6"]
  })
}

test "a listener can't take a held slot, before or after it's given out" {
  time = each(mid_slot(3), slot_start(4) - 200ms)
  at_station(() => {
    _ = start_daemon()
    told = play(contact_and_beacon(over, [
      (46s, :turn(last_over)),
      (time, listen(each("contact", "ear"), 1)),
    ]))
    expect told[2] == "sent 4" and told[3].starts_with("refused: contact ")
  })
}

test "a crash during a turn loses neither its heat nor the slots that were asked for meanwhile" {
  at_station(() => {
    _ = start_daemon()
    _ = ask(turn_for("first", watts: 100, listen: 1))
    wait(16s)
    expect run_command("{listen_command} --count 20").exit_code == 0
    main_host().power_loss()
    _ = start_daemon()
    expect shows(status(), "heat: ", 5970.0, 6000.0)
    expect status().ends_with("listening: for contact, until {slot_time(22)}\n")
  })
}

test "a disk that hangs under a listener doesn't hold up the stop" {
  at_station(() => {
    _ = start_daemon()
    _ = ask(turn_for("beacon"))
    wait(16s)
    set_disk_fault(:stalled("station"))
    listener = start_command("{listen_command} --count 2")
    wait(10s)
    expect listener.exit_code() is none and Air.heard() == "0 stop, 15 beacon, 24 stop"
    set_disk_fault(:ok)
    expect listener.wait_for_exit(1s) == 0
  })
}

// The beacon is due in slot 3, which begins at 45s.
fn beacon_and_listener(listens_at: Duration, count: protocol.ListenCount = 4) -> List<Cue> {
  [(31s, :turn(short_beacon)), (listens_at, listen("contact", count))]
}

test "a turn that's booked while a reservation is being saved neither starts nor overwrites it" {
  at_station(() => {
    _ = start_daemon()
    (told, _) = tasks.all(
      () => play_despite(
        beacon_and_listener(44.4s),
        44.39s,
        () => stall_disk(until: each(44.7s, 45.05s)),
      ),
      () => {
        wait_until(46s)
        expect scenarios.read_file("station/state.json") is some(state)
          and state.contains("contact")
      },
    )
    expect told == ["listening 3, listening 4, listening 5, listening 6, sent 7", "until 7"]
  })
}

test "a listener is refused if a turn starts while its request is being saved" {
  at_station(() => {
    _ = start_daemon()
    told = play_despite(
      beacon_and_listener(44.9s),
      44.89s,
      () => hold_lock(:folder, each(310ms, 13.11s)),
    )
    expect told[0] == "sent 3" and told[1].starts_with("refused: ")
    wait(1s)
    main_host().kill()
    _ = start_daemon()
    expect status() == "heat: 0 J of 3000 J\n"
  })
}

test "programs that ask to listen at the same moment each keep their slots through a crash" {
  counts: List<protocol.ListenCount> = [2, 5, 3]
  at_station(() => {
    _ = start_daemon()
    told = play(counts.map(count => (mid_slot(2), listen("contact", count))))
    expect told[1] == "until 8" and told.all(answer => answer.starts_with("until "))
    main_host().power_loss()
    _ = start_daemon()
    expect status().ends_with("until {slot_time(8)}\n")
  })
}

test "whatever fails, a listener that's told its slots are reserved keeps them" {
  at_station(() => {
    _ = start_daemon()
    asked = Clock.monotonic()
    listener = start_command("{listen_command} --count 4")
    simulate(() => wait(1s))
    is_told = listener.stdout().starts_with("listening")
    main_host().power_loss()
    _ = start_daemon()
    expect not is_told or status().starts_with("heat: 0 J of 3000 J\nlistening: for contact, ")

    // The clock may have been set, so this goes by the time that has really passed.
    expect ask(turn_for("beacon")).wait_for_exit(3m) == 0
    [sent] = Air.entries().filter(entry => entry.command != "stop") else panic("more was sent")
    expect not is_told or sent.at - asked >= 60s
  })
}

test "a listener is answered even if the daemon is told to exit during its save" {
  at_station(() => {
    daemon = start_daemon()
    set_disk_fault(:stalled("station"))
    first = start_command("{listen_command} --count 2")
    wait(100ms)
    second = start_command("{listen_command} --count 9")
    wait(100ms)
    daemon.signal(:term)
    wait(1s)
    set_disk_fault(:ok)
    expect daemon.wait_for_exit(1s) == 0 and first.wait_for_exit(1s) == 0
    expect second.stdout() == "refused: the daemon is exiting\n"
    _ = start_daemon()
    expect status().ends_with("until {slot_time(3)}\n")
  })
}

const loss_report = "station or a lock file in it was removed or replaced"

test "a daemon whose folder is removed leaves the transmitter to the next one" {
  at_station(() => {
    first = start_daemon("--slot 3s")
    expect run_command("{listen_command} --count 1").exit_code == 0
    beacon = ask(turn_for("beacon", seconds: 2))
    change_files(() => io.remove_tree("station"))
    _ = start_daemon("--slot 3s")
    wait(1s)
    expect ask(turn_for("contact", seconds: 2)).wait_for_exit(1m) == 0
    expect Air.heard() == "0 stop, 1 stop, 6 contact, 8 stop"
    expect beacon.stdout().ends_with("refused: the daemon is exiting\n")
    expect first.exit_code() == 1 and first.stderr().contains(loss_report)
    expect status() == "heat: 0 J of 3000 J\n"
  })
}

type Loss = removed | renamed | replaced

fn lose(lost: Part, loss: Loss) {
  change_files(() => {
    path = system.any_path(lost.path)
    if loss is :renamed { io.rename(path, "moved") } else { io.remove_tree(path) }
    if loss is not :replaced { return }
    if lost is :folder { io.make_folders(path) } else { io.save(path, "") }
  })
}

test "however and whenever its folder is lost, a daemon starts no turn, and is gone in 250 ms" (
  lost: Part,
  loss: Loss,
  time: u8,
) {
  at_station(() => {
    daemon = start_daemon(station_options)
    askers = ["a", "b", "c", "d"].map(name => ask(turn_for(name, seconds: 1)))
    lost_at = 1.23s + 20ms * Int(time)
    wait_until(lost_at)
    lose(lost, loss)
    before = Air.entries()
    expect daemon.wait_for_exit(250ms) == 1 and daemon.stderr().contains(loss_report)

    was_keyed = before.last()?.command != "stop"
    later = Air.entries()[before.size..].map(entry => copy entry.command)
    expect later.join(", ") == if was_keyed { "stop" } else { "" }

    // A turn that ends while the loss is being noticed may or may not finish.
    for position, asker in askers {
      (code, left) = (asker.wait_for_exit(1s), 3s + 2s * position - lost_at)
      expect code == 0 and left < 250ms or code == 1 and left > -20ms
    }
  })
}

test "a turn isn't started if the folder is lost an instant before its slot" {
  (lost, loss) = (each(Part.all), each(Loss.all))
  at_station(() => {
    daemon = start_daemon()
    beacon = ask(turn_for("beacon"))
    wait_until(slot_start(1) - 5ms)
    lose(lost, loss)
    expect daemon.wait_for_exit(250ms) == 1 and beacon.wait_for_exit(1s) == 1
    expect Air.heard() == "0 stop"
  })
}

test "a daemon that's slow to leave a lost folder spares the next one's socket and state" {
  (is_starting, loses_only_locks) = (each(false, true), each(false, true))
  at_station(() => {
    slow_stop = Script { steps: [:sleep(4s)] }
    if is_starting { Exec.register_once("unkey", slow_stop) }
    first = start_daemon()
    if not is_starting {
      _ = ask(turn_for("beacon", watts: 100))
      wait(16s)
      Exec.register_once("unkey", slow_stop)
    }

    for lost in Part.all.filter(lost => (lost is not :folder) == loses_only_locks) {
      lose(lost, :removed)
    }

    wait(250ms)
    _ = start_daemon()
    expect run_command("{listen_command} --count 9").exit_code == 0
    state = scenarios.read_file("station/state.json")
    expect first.wait_for_exit(5s) == 1
    expect scenarios.read_file("station/state.json") == state
    expect status().contains("listening: for contact")
  })
}

test "a turn that's cut off by the loss is recorded as at SIGTERM, where no daemon has taken over" {
  lost = each(Part.all)
  at_station(() => {
    daemon = start_daemon()
    _ = ask(turn_for("beacon", watts: 125))
    wait_until(20s)
    lose(lost, :renamed)
    expect daemon.wait_for_exit(250ms) == 1
    if lost is :folder { change_files(() => io.rename("moved", "station")) }
    _ = start_daemon()
    expect shows(status(), "heat: ", 470.0, 500.0)
  })
}

test "a turn isn't started while the disk can't say whether the folder is there" {
  at_station(() => {
    _ = start_daemon()
    beacon = ask(turn_for("beacon"))
    wait_until(slot_start(1) - 100ms)
    stall_disk(until: slot_start(1) + 1s)
    expect beacon.wait_for_exit(1m) == 0 and beacon.stdout().contains("the slot was missed")
    expect Air.heard() == "0 stop, 30 beacon, 39 stop"
  })
}
