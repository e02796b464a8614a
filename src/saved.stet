// What outlasts the daemon: the heat, the listening time, and whether a turn may be on the air.
import error
import io
import json { Json }
import time
import ./clocks
import ./locks { Folder }
import ./heat { Millijoules, Model, Watts }
import ./keeper { Snapshot }
import ./slots { Grid, Now, Uptime }
import ./transmitter { Listening, Transmitter }
import ./turns { Name }

part restarts

const file = "state.json"

// Its times are since boot, so a wall clock that's wrong after a restart can't shorten a wait.
data State {
  booted: Moment,
  stopped_at: time.Seconds,
  heat_millijoules: Millijoules,  // With an unfinished turn, the most that it could come to.
  listening: Reserved?,
  unfinished: Unfinished?,
}

// `left` is how much of it remained when the file was saved.
data Reserved { name: Name, until: time.Seconds, asked_at: time.Seconds?, left: time.Seconds? }

data Unfinished { name: Name, watts: Watts, listen_for: time.Seconds }

State is Json { is_saved = true }

pub fn save(folder: Folder, snapshot: Snapshot) {
  // The file is on the disk when this returns.
  claim if succeeds {
    last io.Folder.save(target, path, bytes, _, durable) returned _
      and identical(target, folder.files)
      and path == file
      and durable
      and last clocks.now returned now
      and bytes == encode(snapshot, now.uptime).bytes
  }

  claim before io.Folder.save(_, _, _, _, _) { Folder.lock_for_saving returned _ }

  _lock = folder.lock_for_saving()
  folder.files.save(file, encode(snapshot, clocks.now().uptime))
}

// Call this just after a stop has succeeded. With no file, the transmitter is taken to be cold.
pub fn load(folder: Folder, grid: Grid, model: Model, now: Now) -> Snapshot {
  claim if succeeds { result.transmitter.booking is none }
  claim if succeeds {
    every io.Folder.read(source, path, _) returned contents {
      identical(source, folder.files)
        and path == file
        and identical(result, restore(decode(contents), grid, model, now))
    }
  }

  // A file that's there but can't be read is never taken for a cold transmitter.
  claim if succeeds {
    io.Folder.read returned _ or io.Folder.read failed io.Error { reason: :missing, .. }
  }

  contents = folder.files.read(file) catch io.Error { reason: :missing, .. } {
    return Snapshot {
      transmitter: Transmitter(grid, model, now.uptime),
      booted: now.wall - now.uptime,
    }
  }

  state = decode(contents) catch e {
    path: Path = "{folder.path}/{file}"
    fail error.other("{path.display()} is damaged ({e}). Remove it once the transmitter is cold")
  }

  restore(state, grid, model, now)
}

fn encode(snapshot: Snapshot, now: Uptime) -> Text {
  json.encode(state_of(snapshot.transmitter, snapshot.booted, now)) + "\n"
}

fn decode(contents: [u8]) -> State { json.decode_saved<State>(contents) }

fn state_of(transmitter: Transmitter, booted: Moment, now: Uptime) -> State {
  var heat = transmitter.heat
  if transmitter.booking is some(booked) {
    heat = transmitter.model.at_worst(heat, booked.turn.watts)
  }

  State {
    booted,
    stopped_at: transmitter.stopped_at,
    heat_millijoules: heat,
    listening: transmitter.listening.map(kept => Reserved {
      name: kept.name,
      until: kept.until,
      asked_at: kept.asked_at,
      left: max(kept.until - now, 0s),
    }),
    unfinished: transmitter.booking.map(booking => Unfinished {
      name: booking.turn.name,
      watts: booking.turn.watts,
      listen_for: transmitter.grid.length * booking.turn.listen,
    }),
  }
}

fn restore(state: State, grid: Grid, model: Model, now: Now) -> Snapshot {
  booted = now.booted(state.booted)

  last_seen = max(state.stopped_at, state.listening?.asked_at else state.stopped_at)
  rested = now.uptime - (state.stopped_at - rebooted_at(last_seen, now))
  var heat = model.after_resting(state.heat_millijoules, rested)
  var listening = state.listening.map(kept => kept.restore(last_seen, now))

  // The transmitter may have been on from that turn's slot until just now. This run's model may
  // make more of that than the last one's did.
  if state.unfinished is some(turn) {
    heat = model.at_worst(state.heat_millijoules, turn.watts)
    if turn.listen_for > 0s {
      // What followed an earlier turn was over before this one, but what was asked for may not be.
      until = grid.next_slot(booted, now.uptime).start + turn.listen_for
      is_covered = listening is some(kept) and kept.asked_at is not none and kept.until >= until
      if not is_covered { listening = Listening { name: turn.name, until } }
    }
  }

  Snapshot { transmitter: Transmitter(grid, model, now.uptime, heat, listening), booted }
}

fn Reserved.restore(self, last_seen: Uptime, now: Now) -> Listening {
  saved_by = if @left is some(left) { max(last_seen, @until - left) } else { last_seen }
  shift = rebooted_at(saved_by, now)
  Listening {
    name: @name,
    until: @until - shift,
    asked_at: @asked_at.map(asked_at => asked_at - shift),
  }
}

// If the machine has restarted, assume that it did so right after it was last seen running. A
// restart that goes unnoticed, because the new uptime is the greater, also only understates the
// time that has passed.
fn rebooted_at(last_seen: Uptime, now: Now) -> Uptime {
  if now.uptime < last_seen { last_seen } else { 0s }
}
