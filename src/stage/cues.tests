// Plays requests at set times, for the scenes in which several clients take part.
import json
import tasks
import ../protocol { Event, Request }
import ../turns { Turn }
import ./clients { exchange, turn_for }
import ./machine { slot_number, wait_until }

// A request, and the time at which to make it.
pub type Cue = (Duration, Request)

// Makes each request at its time, and returns an outline of what it was told. In "busy 2, sent 3,
// holds 5", the numbers are slots, and "busy" is the reason for a postponement.
pub fn play(cues: [Cue]) -> List<Text> {
  tasks.map_index(cues.size, position => {
    (time, request) = cues[position]
    wait_until(time)
    exchange(request).filter_map(line => outline(json.decode<Event>(line))).join(", ")
  })
}

// The same, with trouble that begins at `time`.
pub fn play_despite(cues: [Cue], time: Duration, trouble: concurrent fn()) -> List<Text> {
  (told, _) = tasks.all(
    () => play(cues),
    () => {
      wait_until(time)
      trouble()
    },
  )
  told
}

fn outline(event: Event) -> Text? {
  match event {
    :queued(_) => none
    :postponed(postponed) => "{postponed.reason.name} {slot_number(postponed.slot)}"
    :started(started) => "sent {slot_number(started.slot)}"
    :finished(finished) => {
      expect finished.held_slot is none or finished.hold_refused is none
      finished.held_slot.map(slot => "holds {slot_number(slot)}") else finished.hold_refused
    }
    :failed(_) | :refused(_) => event.describe()
    :listening(granted) => "until {slot_number(granted.listening_until)}"
    :status(shown) => "{try shown.held_for} holds {slot_number(try shown.held_slot)}"
  }
}

pub fn listen(name: turns.Name, count: protocol.ListenCount) -> Request {
  :listen(protocol.Listen { name, count })
}

// An over is one turn of a contact.
pub const over = turn_for("contact", seconds: 12, watts: 50, slots: :even, listen: 1, hold: true)
pub const last_over = Turn { ..over, hold: false }
pub const short_beacon = turn_for("beacon", seconds: 12)
pub const long_beacon = turn_for("beacon", seconds: 110)

// The first over starts in slot 2, and the long beacon is asked for a second later.
pub fn contact_and_beacon(first: Turn, later: [Cue] = []) -> List<Cue> {
  opening: List<Cue> = [(25s, :turn(first)), (31s, :turn(long_beacon))]
  opening + later
}
