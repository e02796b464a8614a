// What's said on the socket. A client sends one request, and is sent events until the last one.
// Each is a line of JSON.
import json { Json }
import time
import ./turns { Name, Turn }

pub type Request = turn(Turn) | listen(Listen) | status
pub Request is Json { tag = :member("request") }

// Asks for quiet slots, from the next one on.
pub data Listen { name: Name, count: ListenCount }
pub type ListenCount = Int where 1 <= it <= 1000

pub type Event =
  | queued(Queued)
  | postponed(Postponed)
  | started(Started)
  | finished(Finished)
  | failed(Problem)   // Some or all of the turn may have been sent.
  | refused(Problem)  // Nothing was sent.
  | listening(Listening)
  | status(Status)

pub Event is Json { tag = :member("event") }

pub type Reason = parity | busy | listening | heat | older_turn | held | missed | disk

pub data Queued { ahead: Int }
pub data Postponed { slot: Moment, reason: Reason, explanation: Text }
pub data Started { slot: Moment }
pub data Listening { listening_until: Moment }
pub data Problem { explanation: Text }

pub data Finished {
  heat_joules: Int,
  listening_until: Moment?,
  late_seconds: time.Seconds?,
  held_slot: Moment?,
  hold_refused: Text?,
}

pub data Status {
  heat_joules: Int,
  limit_joules: Int,
  sending: Text?,
  listening_for: Text?,
  listening_until: Moment?,
  held_for: Text?,
  held_slot: Moment?,
  waiting: List<Waiting>,
}

// `explanation` is that of its latest postponement.
pub data Waiting { name: Text, explanation: Text? }

pub fn refusal(explanation: Str) -> Event { :refused(Problem { explanation }) }

pub fn Event.is_last(self) -> Bool {
  match self {
    :queued(_) | :postponed(_) | :started(_) => false
    :finished(_) | :failed(_) | :refused(_) | :listening(_) | :status(_) => true
  }
}

// An unknown field is an error, or a misspelled "listen" would quietly reserve nothing.
pub fn read_request(line: [u8]) -> Request { json.decode_strict<Request>(line) }

// Words an event for a person.
pub fn Event.describe(self) -> Text {
  match self {
    :queued(queued) => "queued, with {queued.ahead} ahead"
    :postponed(postponed) => "postponed from {postponed.slot}: {postponed.explanation}"
    :started(started) => "started at {started.slot}"
    :finished(finished) => {
      listening = finished.listening_until.map(until => ", and listening until {until}") else ""
      late = finished.late_seconds.map(amount => " late by {amount}") else ""
      held = finished.held_slot.map(slot => "; the slot at {slot} is held") else ""
      refused = finished.hold_refused.map(explanation => "; no hold: {explanation}") else ""
      "finished{late}, with the heat at {finished.heat_joules} J{listening}{held}{refused}"
    }
    :failed(problem) => "failed: {problem.explanation}"
    :refused(problem) => "refused: {problem.explanation}"
    :listening(listening) => "listening until {listening.listening_until}"
    :status(status) => status.describe()
  }
}

fn Status.describe(self) -> Text {
  var text = "heat: {@heat_joules} J of {@limit_joules} J"
  if @sending is some(name) { text.add("\nsending: {name}") }
  if @listening_for is some(name) and @listening_until is some(until) {
    text.add("\nlistening: for {name}, until {until}")
  }

  if @held_for is some(name) and @held_slot is some(slot) {
    text.add("\nheld: for {name}, the slot at {slot}")
  }

  for turn in @waiting {
    text.add("\nwaiting: {turn.name}")
    if turn.explanation is some(explanation) { text.add(" ({explanation})") }
  }

  text
}
