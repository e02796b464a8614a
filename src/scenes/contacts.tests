// Contacts that hold a slot from one turn, or over, to the next.
import exec { Exec, Script }
import server/scenarios { main_host, set_disk_fault, wait }
import ../protocol { Request }
import ../turns { Turn }
import ../stage/clients { ask, exchange, exchange_text, status, turn_for }
import ../stage/cues { Cue, contact_and_beacon, last_over, long_beacon, over, play, play_despite }
import ../stage/machine {
  Air, FakeRadio, at_station, mid_slot, slot_start, start_daemon, wait_until,
}

with scenarios, Air = FakeRadio {}

test "a contact keeps every second slot, even if its overs finish late" {
  stop_time = each(0s, 2s)
  at_station(() => {
    daemon = start_daemon()
    Air.set_stop_time(stop_time)
    told = play(contact_and_beacon(over, [
      (mid_slot(3), :turn(over)),
      (mid_slot(5), :turn(last_over)),
      (mid_slot(3), :status),
    ]))
    expect told == [
      "sent 2, holds 4",
      "listening 3, held 4, listening 5, held 6, listening 7, sent 8",
      "sent 4, holds 6",
      "sent 6",
      "contact holds 4",
    ]
    expect daemon.stderr().count("contact: finished late") == (if stop_time == 0s { 0 } else { 3 })
  })
}

test "with no follow-up, the held slot is given out as usual" {
  (first, told) = each<(Turn, List<Text>)>(
    (over, ["sent 2, holds 4", "listening 3, sent 4"]),
    (Turn { ..over, listen: 2 }, ["sent 2, holds 6", "listening 3, listening 4, held 5, sent 6"]),
    (Turn { ..over, listen: 0, slots: :either }, ["sent 2, holds 4", "held 3, sent 4"]),
  )
  at_station(() => {
    _ = start_daemon()
    expect play(contact_and_beacon(first)) == told
  })
}

test "an over that's asked for after the held slot was given out joins the queue" {
  at_station(() => {
    _ = start_daemon()
    told = play(contact_and_beacon(over, [(slot_start(4) - 200ms, :turn(over))]))
    expect told[1] == "listening 3, sent 4"
    expect told[2].starts_with("missed 4, ") and told[2].contains("sent 12")
  })
}

test "an over that fails begins no hold" {
  at_station(() => {
    _ = start_daemon()
    Exec.register_once("key", Script { code: 1, steps: [:sleep(12s)] })
    told = play(contact_and_beacon(over, [(mid_slot(3), :turn(over))]))
    expect told[0] == "sent 2, failed: the transmit command exited with 1"
    expect told[1] == "listening 3, sent 4" and told[2].contains("sent 12")
  })
}

test "a turn of the holder's that can't use the held slot isn't its follow-up" {
  at_station(() => {
    _ = start_daemon()
    odd = Turn { ..last_over, slots: :odd }
    told = play(contact_and_beacon(over, [(46s, :turn(odd)), (mid_slot(3), :turn(last_over))]))
    expect told[1] == "listening 3, held 4, listening 5, sent 6"
    expect told[2].starts_with("parity 4, ") and told[2].ends_with("sent 15")
    expect told[3] == "sent 4"
  })
}

test "send asks for a hold, and the commands show it" {
  at_station(() => {
    _ = start_daemon()
    contact = ask(turn_for("contact", hold: true))
    beacon = ask(turn_for("beacon"))
    expect contact.wait_for_exit(1m) == 0
    slot = "the slot at 2027-03-01T09:01:45.000Z"
    expect contact.stdout().ends_with("finished, with the heat at 0 J; {slot} is held\n")
    expect status().contains("\nheld: for contact, {slot}\n")
    expect exchange(:status)[0]
      .contains(`"held_for":"contact","held_slot":"2027-03-01T09:01:45.000Z"`)

    expect beacon.wait_for_exit(1m) == 0
    expect beacon.stdout().contains("from 2027-03-01T09:01:30.000Z: contact holds {slot}\n")
    expect status() == "heat: 0 J of 3000 J\n"
  })
}

test "a contact gives way once the oldest turn has waited through the limit of holds" {
  at_station(() => {
    _ = start_daemon("--hold-limit 2")
    told = play(
      contact_and_beacon(over, [3, 5, 7].map(number => (mid_slot(number), Request.turn(over))))
    )
    expect told[..4] == [
      "sent 2, holds 4",
      "listening 3, held 4, listening 5, held 6, listening 7, sent 8",
      "sent 4, holds 6",
      "sent 6, beacon has waited through 2 holds, which is the limit",
    ]
    expect told[4].ends_with("sent 16, holds 18")
  })
}

test "the limit is 6 by default, and send shows a refused hold and exits with 0" {
  at_station(() => {
    _ = start_daemon()
    for number in 1..=10 {
      contact = ask(turn_for("contact", hold: true))
      if number == 4 { _ = ask(turn_for("beacon")) }  // The first three holds count against nobody.
      expect contact.wait_for_exit(1m) == 0
      refusal = "; no hold: beacon has waited through 6 holds, which is the limit\n"
      expect contact.stdout().ends_with(if number < 10 { " is held\n" } else { refusal })
    }
  })
}

test "the limit of holds may be from 1 to 100" {
  (limit, exit_code) = each<(Int, Int?)>((0, 2), (1, none), (100, none), (101, 2))
  at_station(() => {
    expect start_daemon("--hold-limit {limit}").exit_code() == exit_code
  })
}

test "a request whose hold isn't true or false is refused" {
  at_station(() => {
    _ = start_daemon()
    request = `{"request":"turn","name":"contact","seconds":12,"watts":50,"hold":"yes"}` + "\n"
    expect exchange_text(request) is [answer] and answer.starts_with(`{"event":"refused",`)
  })
}

const hot_over = Turn { ..over, watts: 200 }

test "while a follow-up is too hot, every second slot is held for it" {
  at_station(() => {
    _ = start_daemon()
    expect play(contact_and_beacon(hot_over, [
      (mid_slot(3), :turn(hot_over)),
      (mid_slot(5), :status),
    ]))
      == [
        "sent 2, holds 4",
        "listening 3, held 4, held 5, held 6, held 7, held 8, listening 9, sent 10",
        "heat 4, parity 5, heat 6, parity 7, sent 8, holds 10",
        "contact holds 6",
      ]
  })
}

test "a follow-up that's still too hot at the limit of holds loses the slot" {
  at_station(() => {
    _ = start_daemon("--hold-limit 2")
    told = play(contact_and_beacon(hot_over, [(mid_slot(3), :turn(hot_over))]))
    expect told[1] == "listening 3, held 4, held 5, sent 6"
    expect told[2].starts_with("heat 4, parity 5, busy 6, ") and told[2].contains("sent 14")
  })
}

// The second over is asked for in the middle of slot 3.
fn two_overs_and_beacon(first: Turn = over) -> List<Cue> {
  contact_and_beacon(first, [(mid_slot(3), :turn(last_over))])
}

test "a hold ends if its slot is missed, whether or not the follow-up had been given it" {
  (until_frozen, reason) = each((0s, "missed"), (7.2s, "held"))
  at_station(() => {
    _ = start_daemon()
    told = play_despite(two_overs_and_beacon(), mid_slot(3) + 100ms, () => {
      wait(until_frozen)
      main_host().pause(15s - until_frozen)
    })

    expect told[1] == "listening 3, {reason} 4, sent 5"
    expect told[2].starts_with("missed 4, parity 5, busy 6, ") and told[2].ends_with("sent 14")
  })
}

test "a hold outlasts a missed slot that comes before its own" {
  at_station(() => {
    _ = start_daemon()
    cues = two_overs_and_beacon(Turn { ..over, listen: 2 })
    told = play_despite(cues, mid_slot(3) + 100ms, () => main_host().pause(15s))
    expect told[1] == "listening 3, missed 4, held 5, held 6, listening 7, sent 8"
    expect told[2] == "missed 4, parity 5, sent 6"
  })
}

test "a follow-up that can't be recorded goes back to its place, with no hold" {
  at_station(() => {
    _ = start_daemon()
    told = play_despite(two_overs_and_beacon(), mid_slot(3) + 100ms, () => {
      set_disk_fault(:full)
      wait(10s)
      set_disk_fault(:ok)
      expect not status().contains("held: ")
    })

    expect told[1] == "listening 3, held 4, sent 5"
    expect told[2].starts_with("disk 4, parity 5, busy 6, ") and told[2].ends_with("sent 14")
  })
}

test "a restart ends a hold, and keeps the listening" {
  at_station(() => {
    daemon = start_daemon()
    expect play([(25s, :turn(over))]) == ["sent 2, holds 4"]
    wait_until(46s)
    daemon.signal(each(:term, :kill))
    wait(1s)
    _ = start_daemon()
    expect status().ends_with(" J\nlistening: for contact, until 2027-03-01T09:02:00.000Z\n")
    expect play([(50s, :turn(long_beacon)), (mid_slot(3), :turn(over))])[0] == "sent 4"
  })
}
