// What a client may ask for, what it's told, and hanging up.
import tasks
import server/scenarios { run_command, wait }
import ../stage/clients { ask, exchange, exchange_text, status, turn_for }
import ../stage/machine { Air, FakeRadio, at_station, start_daemon }

with scenarios, Air = FakeRadio {}

test "a new station is cold and idle" {
  at_station(() => {
    _ = start_daemon("--heat-limit 500")
    expect status() == "heat: 0 J of 500 J\n"
    expect exchange_text(`{"request":"status"}` + "\n")
      == [`{"event":"status","heat_joules":0,"limit_joules":500,"waiting":[]}`]
  })
}

test "a request that's malformed, too long or never finished is refused" {
  at_station(() => {
    _ = start_daemon()
    for request in [copy "hello\n", "x".repeat(40_000), copy `{"request":`] {
      expect exchange_text(request) is [answer] and answer.starts_with(`{"event":"refused",`)
    }
  })
}

test "a request with no newline is refused, even if its client has finished writing" {
  at_station(() => {
    _ = start_daemon()
    answers = exchange_text(`{"request":"listen","name":"ear","count":2}`, ends_writing: true)
    expect answers is [answer] and answer.starts_with(`{"event":"refused",`)
    expect status() == "heat: 0 J of 3000 J\n"
  })
}

test "a request gets 10 s to arrive" {
  at_station(() => {
    _ = start_daemon()
    began = Clock.monotonic()
    expect exchange_text("").size == 1
    expect 10s <= Clock.monotonic() - began < 10.1s
  })
}

test "send's defaults may be spelled out" {
  at_station(() => {
    _ = start_daemon()
    options = "--name beacon --seconds 9 --watts 5 --slots either --listen 0"
    expect run_command("-d station send {options}").stdout.ends_with("with the heat at 0 J\n")
    expect Air.heard() == "0 stop, 15 beacon, 24 stop"
  })
}

test "a postponement is explained to the client, in the status and in the log" {
  at_station(() => {
    daemon = start_daemon()
    beacon = ask(turn_for("beacon", slots: :even))
    wait(15s)
    expect beacon.stdout()
      == "queued, with 0 ahead\npostponed from 2027-03-01T09:01:15.000Z: it needs an even slot\n"
    expect status() == "heat: 0 J of 3000 J\nwaiting: beacon (it needs an even slot)\n"
    expect daemon.stderr()
      .contains("turn beacon: postponed from 2027-03-01T09:01:15.000Z: it needs")
  })
}

test "a turn is refused if it can never be sent, or if the daemon exits first" {
  at_station(() => {
    daemon = start_daemon()
    strong = ask(turn_for("strong", watts: 1000))
    expect strong.wait_for_exit(1s) == 1
    expect strong.stdout() == "refused: 9s at 1000 W would overheat even a cold transmitter\n"

    beacon = ask(turn_for("beacon"))
    daemon.signal(:term)
    expect beacon.wait_for_exit(1s) == 1
    expect beacon.stdout().ends_with("refused: the daemon is exiting\n")
  })
}

test "with a full queue, one more turn is refused and the status is still given" {
  at_station(() => {
    _ = start_daemon()
    for _ in 0..200 { _ = ask(turn_for("beacon")) }
    extra = ask(turn_for("extra"))
    expect extra.wait_for_exit(1s) == 1
    expect extra.stdout() == "refused: 200 turns are already waiting\n"
    expect status().count("waiting: beacon") == 200
  })
}

test "programs that ask at the same moment each get one turn" {
  at_station(() => {
    _ = start_daemon()
    for answers in tasks.map_index(3, _ => exchange(:turn(turn_for("cq")))) {
      expect answers.last() == `{"event":"finished","heat_joules":0}`
    }

    expect Air.heard() == "0 stop, 15 cq, 24 stop, 30 cq, 39 stop, 45 cq, 54 stop"
  })
}

test "hanging up withdraws a turn" {
  at_station(() => {
    _ = start_daemon()
    beacon = ask(turn_for("beacon"))
    expect status().contains("waiting: beacon")
    beacon.signal(:kill)
    wait(1m)
    expect status() == "heat: 0 J of 3000 J\n" and Air.heard() == "0 stop"
  })
}

test "a turn that's called off after its booking is never keyed, and reserves nothing" {
  at_station(() => {
    daemon = start_daemon()
    beacon = ask(turn_for("beacon", watts: 300, listen: 4))
    wait(13.7s)
    expect status().contains("sending: beacon") and Air.heard() == "0 stop"
    each(daemon, beacon).signal(:term)
    wait(2s)
    daemon.signal(:kill)
    wait(1s)
    _ = start_daemon()
    expect ask(turn_for("next", watts: 300)).wait_for_exit(1m) == 0
    expect Air.heard() == "0 stop, 17 stop, 30 next, 39 stop"
  })
}
