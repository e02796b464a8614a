// What outlasts the daemon: the heat, the listening time, and whether a turn may be on the air.
import error
import io
import json { Json }
import time
import ./clocks
import ./heat { Millijoules, Model, Watts }
import ./locks { Folder }
import ./reservations { Reservation }
import ./slots { Grid, Now, Uptime }
import ./transmitter { Snapshot, Transmitter }
import ./turns { Name }

part restarts

const file = "state.json"

// Its times are since boot, so a wall clock that's wrong after a restart can't shorten a wait.
data State {
  booted: Moment,
  stopped_at: time.Seconds,
  heat_millijoules: Millijoules,  // With an unfinished turn, the most that it could come to.
  listening: SavedReservation?,
  unfinished: Unfinished?,
}

data SavedReservation {
  name: Name,
  until: time.Seconds,
  asked_at: time.Seconds?,  // The file only has this for a request to listen.
  left: time.Seconds?,      // How much remained when it was saved. Older files lack this.
}

data Unfinished { name: Name, watts: Watts, listen_for: time.Seconds }

State is Json { is_saved = true }

pub fn save(folder: Folder, snapshot: Snapshot) {
  // The file is on the disk when this returns.
  claim if succeeds {
    last io.Folder.save(target, path, bytes, _, durable) returned _
      and identical(target, folder.files)
      and path == file
      and durable
      and last clocks.now returned now
      and bytes == encode(snapshot, now.uptime).bytes
  }

  claim before io.Folder.save(_, _, _, _, _) { Folder.lock_for_saving returned _ }

  _lock = folder.lock_for_saving()
  folder.files.save(file, encode(snapshot, clocks.now().uptime))
}

// Call this just after a stop has succeeded. With no file, the transmitter is taken to be cold.
pub fn load(folder: Folder, grid: Grid, model: Model, now: Now) -> Snapshot {
  claim if succeeds { result.transmitter.booking is none }
  claim if succeeds {
    every io.Folder.read(source, path, _) returned contents {
      identical(source, folder.files)
        and path == file
        and identical(result, restore(decode(contents), grid, model, now))
    }
  }

  // A file that's there but can't be read is never taken for a cold transmitter.
  claim if succeeds {
    io.Folder.read returned _ or io.Folder.read failed io.Error { reason: :missing, .. }
  }

  contents = folder.files.read(file) catch io.Error { reason: :missing, .. } {
    return Snapshot {
      transmitter: Transmitter(grid, model, now.uptime),
      booted: now.wall - now.uptime,
    }
  }

  state = decode(contents) catch e {
    path: Path = "{folder.path}/{file}"
    fail error.other("{path.display()} is damaged ({e}). Remove it once the transmitter is cold")
  }

  restore(state, grid, model, now)
}

fn encode(snapshot: Snapshot, now: Uptime) -> Text {
  json.encode(state_of(snapshot.transmitter, snapshot.booted, now)) + "\n"
}

fn decode(contents: [u8]) -> State { json.decode_saved<State>(contents) }

fn state_of(transmitter: Transmitter, booted: Moment, now: Uptime) -> State {
  var heat = transmitter.heat
  if transmitter.booking is some(booked) {
    heat = transmitter.model.at_worst(heat, booked.turn.watts)
  }

  State {
    booted,
    stopped_at: transmitter.stopped_at,
    heat_millijoules: heat,
    listening: transmitter.listening.map(reserved => SavedReservation(reserved, now)),
    unfinished: transmitter.booking.map(booking => Unfinished {
      name: booking.turn.name,
      watts: booking.turn.watts,
      listen_for: transmitter.grid.length * booking.turn.listen,
    }),
  }
}

fn SavedReservation.new(reserved: Reservation, now: Uptime) -> SavedReservation {
  SavedReservation {
    name: reserved.name,
    until: reserved.until,
    asked_at: if reserved.origin is :request(asked_at) { some(asked_at) } else { none },
    left: max(reserved.until - now, 0s),
  }
}

fn restore(state: State, grid: Grid, model: Model, now: Now) -> Snapshot {
  booted = now.booted(state.booted)

  // Cooling judges a reboot by the last stop or request to listen, and not by the last save as a
  // reservation does. Either is safe, and this way the heat doesn't depend on when it was saved.
  last_used = max(state.stopped_at, state.listening?.asked_at else state.stopped_at)
  rested = now.uptime - (state.stopped_at - rebooted_at(last_used, now))
  var heat = model.after_resting(state.heat_millijoules, rested)
  var listening = state.listening.map(kept => kept.resume(last_used, now))

  // The transmitter may have been on from that turn's slot until just now. This run's model may
  // make more of that than the last one's did.
  if state.unfinished is some(turn) {
    heat = model.at_worst(state.heat_millijoules, turn.watts)
    if turn.listen_for > 0s {
      // What followed an earlier turn was over before this one, but what was asked for may not be.
      if listening?.origin is some(:turn) { listening = none }
      until = grid.next_slot(booted, now.uptime).start + turn.listen_for
      listening = reservations.combine(listening, Reservation { name: turn.name, until })
    }
  }

  Snapshot { transmitter: Transmitter(grid, model, now.uptime, heat, listening), booted }
}

// A reservation judges a reboot by the last save, or listening that had run out by then would come
// back. `left` tells when that save was, or that it came after the end.
fn SavedReservation.resume(self, last_used: Uptime, now: Now) -> Reservation {
  last_seen = if @left is some(left) { max(last_used, @until - left) } else { last_used }
  shift = rebooted_at(last_seen, now)
  Reservation {
    name: @name,
    until: @until - shift,
    origin: if @asked_at is some(asked_at) { :request(asked_at - shift) } else { :turn },
  }
}

// If the machine has restarted, assume that it did so right after it was last seen running. A
// restart that goes unnoticed, because the new uptime is the greater, also only understates the
// time that has passed.
fn rebooted_at(last_seen: Uptime, now: Now) -> Uptime {
  if now.uptime < last_seen { last_seen } else { 0s }
}
