// Judges a run by what reached the radio, without any of the daemon's code. The station has slots
// of 2s, a limit of 300 J and 25 W of cooling.
import ./slots { Parity }

pub const station_options = "--slot 2s --heat-limit 300"

pub data Asked { seconds: Int, watts: Int, slots: Parity, listen: Int }

// `command` is "stop", the name of a turn, or "launch" where a daemon was started.
pub data Entry { command: Text, at: MonotonicTime, wall: Moment }

pub fn audit(entries: [Entry], asked: Map<Text, Asked>) {
  var on_air: Asked? = none, owes_stop = true, sent = Set<Text>()
  var millijoules = 0, last = entries[0].at, quiet_until = entries[0].at
  for Entry { command, at, wall } in entries {
    watts = on_air?.watts else 0
    millijoules = (millijoules + (watts - 25) * (at - last).ms()).clamp(0, 600_000)
    last = at

    if command == "launch" {
      owes_stop = true
    } else if command == "stop" {
      if on_air is some(ended) { quiet_until = at + 2s * ended.listen }
      (on_air, owes_stop) = (none, false)
    } else {
      turn = asked[command]
      expect not owes_stop and not sent.has(command)
      expect at >= quiet_until
      expect max(millijoules, millijoules + (turn.watts - 25) * turn.seconds * 1000) <= 300_000
      expect wall.ms() % 2000 <= 100
      expect turn.slots != (if wall.ms() / 2000 % 2 == 0 { :odd } else { :even })
      sent.add(command)
      (on_air, owes_stop) = (turn, true)
    }
  }

  expect not owes_stop
}

// Slots that a listener was told it had.
pub data Quiet { from: MonotonicTime, until: MonotonicTime }

pub fn audit_quiet(entries: [Entry], asked: Map<Text, Asked>, promised: [Quiet]) {
  for position, Entry { command, at, .. } in entries {
    turn = asked.get(command) else continue
    stop = entries[position..].first_where(entry => entry.command == "stop") else panic("no stop")
    end = min(stop.at, at + 1s * turn.seconds)
    for quiet in promised { expect end <= quiet.from or at >= quiet.until }
  }
}
