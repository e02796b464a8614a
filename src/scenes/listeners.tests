// Requests to listen, and the slots that they get.
import server/scenarios { CommandResult, run_command, wait }
import ../protocol { Request }
import ../turns { Turn }
import ../stage/clients { ask, exchange_text, listen_command, status, turn_for }
import ../stage/cues { contact_and_beacon, last_over, listen, over, play, short_beacon }
import ../stage/machine {
  Air, FakeRadio, at_station, mid_slot, slot_start, slot_time, start_daemon, wait_until,
}

with scenarios, Air = FakeRadio {}

test "a waiting turn keeps its place while slots are reserved, even if it's the listener's" {
  turn = Turn { ..short_beacon, name: each("beacon", "contact"), slots: :even }
  at_station(() => {
    _ = start_daemon()
    expect play([(31s, :turn(turn)), (mid_slot(3), listen("contact", 1))])
      == ["parity 3, listening 4, parity 5, sent 6", "until 5"]
  })
}

test "another request to listen counts afresh, under its own name" {
  at_station(() => {
    daemon = start_daemon()
    told = play([
      (mid_slot(2), listen("contact", 2)),
      (mid_slot(2) + 1s, :turn(short_beacon)),
      (mid_slot(4), listen("message", 2)),
    ])
    expect told
      == ["until 5", "listening 3, listening 4, listening 5, listening 6, sent 7", "until 7"]
    for number in 3..=6 {
      name = if number <= 4 { "contact" } else { "message" }
      expect daemon.stderr()
        .contains("{slot_time(number)}: the slot is reserved for replies to {name}\n")
    }
  })
}

test "a request to listen adds to the listening that follows a turn" {
  at_station(() => {
    _ = start_daemon()
    call = turn_for("contact", seconds: 12, watts: 50, listen: 1)
    expect play([
      (25s, :turn(call)),
      (31s, :turn(short_beacon)),
      (mid_slot(3), listen("contact", 1)),
    ]) == ["sent 2", "listening 3, listening 4, sent 5", "until 5"]
  })
}

test "the transmitter cools as usual while a listener has it" {
  at_station(() => {
    _ = start_daemon()
    hot = Request.turn(Turn { ..short_beacon, watts: 200 })
    expect play([(25s, copy hot), (mid_slot(3), listen("contact", 1)), (mid_slot(3) + 1s, hot)])
      == ["sent 2", "until 5", "listening 4, heat 5, heat 6, sent 7"]
  })
}

test "a request to listen needs a name and a count from 1 to 1,000, and nothing else" {
  at_station(() => {
    _ = start_daemon()
    wait_until(mid_slot(2))
    for fields in [
      `"name":"contact","count":0`,
      `"name":"contact","count":1001`,
      `"name":"contact"`,
      `"count":2`,
      `"name":"two words","count":2`,
      `"name":"contact","count":2,"slots":"even"`,
    ] {
      expect exchange_text(`{"request":"listen",` + fields + "}\n") is [answer]
        and answer.starts_with(`{"event":"refused","explanation":`)
    }

    expect status() == "heat: 0 J of 3000 J\n"
    expect exchange_text(`{"request":"listen","name":"contact","count":1000}` + "\n")
      == [`{"event":"listening","listening_until":"` + "{slot_time(1003)}\"}"]
  })
}

test "listen keeps the next slots quiet, and sends nothing" {
  at_station(() => {
    _ = start_daemon()
    wait_until(mid_slot(2))
    until = slot_time(5)
    expect run_command("{listen_command} --count 2")
      == CommandResult { exit_code: 0, stdout: "listening until {until}\n" }

    wait(1s)
    beacon = ask(turn_for("beacon", seconds: 12))
    wait_until(mid_slot(3))
    explanation = "the slot is reserved for replies to contact"
    expect status()
      == "heat: 0 J of 3000 J\nlistening: for contact, until {until}\nwaiting: beacon ({explanation})\n"
    expect beacon.wait_for_exit(1m) == 0
    expect beacon.stdout() == """
      queued, with 0 ahead
      postponed from {slot_time(3)}: {explanation}
      postponed from {slot_time(4)}: {explanation}
      started at {until}
      finished, with the heat at 0 J

      """
    expect Air.heard() == "0 stop, 75 beacon, 87 stop"
  })
}

test "listen exits with 2 for a wrong option" {
  options =
    each("--name contact --count 0", "--name contact --count 1001", "--name contact", "--count 2")
  at_station(() => {
    _ = start_daemon()
    expect run_command("-d station listen {options}").exit_code == 2
    expect status() == "heat: 0 J of 3000 J\n"
  })
}

test "a request to listen takes a slot that has just been given out" {
  at_station(() => {
    _ = start_daemon()
    strong = Turn { ..short_beacon, watts: 200 }
    told = play([
      (31s, :turn(strong)),
      (32s, :turn(short_beacon)),
      (slot_start(3) - 200ms, listen("contact", 1)),
    ])
    expect told == ["listening 3, sent 4", "busy 3, busy 4, sent 5", "until 4"]
    expect Air.heard() == "0 stop, 60 beacon, 72 stop, 75 beacon, 87 stop"
  })
}

test "a turn on the air is left alone, and a listener is refused if it reaches the next slot" {
  refusal = "refused: beacon has the transmitter, and may not be off it by {slot_time(3)}"
  (length, answer, next) = each<(Duration, Text, Text)>(
    (14s, "until 5", "listening 3, listening 4, sent 5"),
    (20s, refusal, "busy 3, sent 4"),
  )
  at_station(() => {
    _ = start_daemon()
    told = play([
      (25s, :turn(Turn { ..short_beacon, length })),
      (31s, :turn(short_beacon)),
      (mid_slot(2), listen("contact", 2)),
    ])
    expect told == ["sent 2", next, answer]
  })
}

test "a smaller count gives no slot back" {
  at_station(() => {
    _ = start_daemon()
    told = play([
      (31s, listen("contact", 3)),
      (32s, :turn(short_beacon)),
      (mid_slot(3), listen("message", 1)),
    ])
    expect told == ["until 6", "listening 3, listening 4, listening 5, sent 6", "until 6"]
  })
}

test "a listener can't take a held slot, before or after it's given out" {
  time = each(mid_slot(3), slot_start(4) - 200ms)
  at_station(() => {
    _ = start_daemon()
    told = play(contact_and_beacon(over, [
      (46s, :turn(last_over)),
      (time, listen(each("contact", "ear"), 1)),
    ]))
    expect told[2] == "sent 4" and told[3].starts_with("refused: contact ")
  })
}
