// Which turn gets a slot, and what becomes of a slot that's missed.
import exec { Exec, Script }
import json
import server/scenarios { main_host, move_clock, wait }
import ../stage/clients { ask, exchange, status, turn_for }
import ../stage/machine { Air, FakeRadio, at_station, start_daemon }

with scenarios, Air = FakeRadio {}

test "three programs share the transmitter, and the contact's replies are heard" {
  at_station(() => {
    _ = start_daemon()
    contact = ask(turn_for("contact", slots: :even, listen: 1))
    askers = [contact, ask(turn_for("beacon", slots: :odd)), ask(turn_for("message"))]
    wait(40s)
    expect status().contains("listening: for contact, until 2027-03-01T09:02:00.000Z")
    for asker in askers { expect asker.wait_for_exit(1m) == 0 }
    expect Air.heard() == "0 stop, 15 beacon, 24 stop, 30 contact, 39 stop, 60 message, 69 stop"
    expect askers[2].stdout() == """
      queued, with 2 ahead
      postponed from 2027-03-01T09:01:15.000Z: beacon has the transmitter
      postponed from 2027-03-01T09:01:30.000Z: contact has the transmitter
      postponed from 2027-03-01T09:01:45.000Z: the slot is reserved for replies to contact
      started at 2027-03-01T09:02:00.000Z
      finished, with the heat at 0 J

      """
  })
}

test "a turn that's asked for too late for a slot is told so" {
  at_station(() => {
    _ = start_daemon()
    wait(13.7s)
    answer = ask(turn_for("answer"))
    expect answer.wait_for_exit(1m) == 0
    expect answer.stdout() == """
      queued, with 0 ahead
      postponed from 2027-03-01T09:01:15.000Z: it was asked for after the slot had been given out
      started at 2027-03-01T09:01:30.000Z
      finished, with the heat at 0 J

      """
  })
}

test "a turn that's put back keeps its place" {
  at_station(() => {
    _ = start_daemon()
    _ = ask(turn_for("first"))
    second = ask(turn_for("second"))
    wait(13.7s)
    main_host().pause(1s)
    expect second.wait_for_exit(1m) == 0
    expect Air.heard() == "0 stop, 30 first, 39 stop, 45 second, 54 stop"
  })
}

test "a missed slot isn't started late, whether or not it had been given out" {
  at_station(() => {
    _ = start_daemon()
    beacon = ask(turn_for("beacon"))
    wait(each(13.2s, 13.7s))
    main_host().pause(1s)
    expect beacon.wait_for_exit(1m) == 0
    expect beacon.stdout().count("the slot was missed") == 1
    expect Air.heard() == "0 stop, 30 beacon, 39 stop"
  })
}

test "the tolerance is the operator's" {
  (tolerance, heard) =
    each(("200ms", "0 stop, 30 beacon, 39 stop"), ("400ms", "0 stop, 15 beacon, 24 stop"))
  at_station(() => {
    _ = start_daemon("--tolerance {tolerance}")
    beacon = ask(turn_for("beacon"))
    wait(13.75s)
    main_host().pause(500ms)
    expect beacon.wait_for_exit(1m) == 0
    expect Air.heard() == heard
  })
}

test "a transmit command that the system starts late is cut off" {
  (start_delay, last_line, heard) = each(
    (80, "finished, with the heat at 0 J", "0 stop, 15 beacon, 24 stop"),
    (
      120,
      "failed: the transmit command was too slow to start, and was cut off",
      "0 stop, 15 beacon, 15 stop",
    ),
  )
  at_station(() => {
    _ = start_daemon()
    beacon = ask(turn_for("beacon", message: "{start_delay}"))
    wait(1m)
    expect beacon.stdout().lines().last() == last_line
    expect Air.heard() == heard
  })
}

test "setting the clock doesn't cool the transmitter or cut listening short" {
  (listen, watts) = each((2, 5), (0, 225))
  at_station(() => {
    _ = start_daemon()
    _ = ask(turn_for("first", watts: watts, listen: listen))
    second = ask(turn_for("second", watts: watts, listen: listen))
    wait(25s)
    move_clock(each(1h, -1h))
    expect second.wait_for_exit(2m) == 0
    expect Air.heard() == "0 stop, 15 first, 24 stop, 60 second, 69 stop"
  })
}

test "with a slow stop command, later turns can't keep shutting out the oldest" {
  at_station(() => {
    _ = start_daemon()
    Exec.register("unkey", Script { steps: [:sleep(2s)] })
    wait(15s)
    oldest = ask(turn_for("oldest", slots: :odd))
    later = List.filled_by(3, _ => ask(turn_for("later", seconds: 13, slots: :even), pause: 0s))
    expect oldest.wait_for_exit(3m) == 0
    for asker in later { expect asker.wait_for_exit(3m) == 0 }
    expect Air.heard() == "0 stop, 30 later, 75 oldest, 90 later, 120 later"
    explanation = "oldest has waited longer, and a turn that went ahead of it ended late"
    expect later.count(asker => asker.stdout().contains(explanation)) == 2
  })
}

// The first is sent at second 15, and the second has to cool until 180, so `a` goes ahead of it.
fn ask_two_strong_turns_and_a_weak_one() {
  for name in ["first", "second"] { _ = ask(turn_for(name, seconds: 39, watts: 100)) }
  _ = ask(turn_for("a", seconds: 5, watts: 1))
}

test "a turn that went ahead and ended on time doesn't keep others from going ahead" {
  at_station(() => {
    _ = start_daemon()
    Air.set_stop_time(100ms)
    ask_two_strong_turns_and_a_weak_one()
    _ = ask(turn_for("b", seconds: 5, watts: 1))
    wait(4m)
    expect Air.heard()
      == "0 stop, 15 first, 54 stop, 60 a, 65 stop, 75 b, 80 stop, 180 second, 219 stop"
  })
}

test "after a late turn, others stay behind the turns that it passed, and no later ones" {
  at_station(() => {
    _ = start_daemon()
    Air.set_stop_time(100ms)
    for time in [100ms, 2s] {
      Exec.register_once("unkey", Script { steps: [:sleep(time)] })
    }

    ask_two_strong_turns_and_a_weak_one()
    reasons = exchange(:turn(turn_for("b", seconds: 5, watts: 1)))
      .filter_map(event => json.parse(event).at("reason").opt_text())

    // There's one for each slot, from the first turn's on.
    expect reasons.size == 14 and reasons[4..11].all(reason => reason == "older_turn")
    expect Air.heard() == "0 stop, 15 first, 60 a, 180 second, 219 stop, 225 b, 230 stop"

    odd = ask(turn_for("odd", seconds: 12, slots: :odd))
    _ = ask(turn_for("even", seconds: 12, slots: :even))
    expect odd.wait_for_exit(1m) == 0
    expect Air.heard().ends_with("230 stop, 240 even, 252 stop, 255 odd, 267 stop")
  })
}

test "a turn only goes ahead of the oldest if there's time for its allowance" {
  (options, heard, gives_way) = each(
    ("", "0 stop, 30 even, 42 stop, 45 odd, 57 stop", false),
    ("--stop-allowance 3s", "0 stop, 45 odd, 57 stop, 60 even, 72 stop", true),
  )
  at_station(() => {
    _ = start_daemon(options)
    wait(15s)
    _ = ask(turn_for("odd", seconds: 12, slots: :odd))
    even = exchange(:turn(turn_for("even", seconds: 12, slots: :even)))
    wait(1m)
    expect Air.heard() == heard
    expect even[1].contains(`"reason":"older_turn"`) == gives_way
  })
}
