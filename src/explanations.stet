// The words in which the keeper tells a client why it has to wait, or can't have what it asked for.
must only panic explicitly

import ./heat { Millijoules, Model, whole_joules }
import ./holds { Hold }
import ./planner { Verdict }
import ./protocol { Reason }
import ./slots { Grid }
import ./turns { Name, Turn }

pub const missed = "the slot was missed, as the daemon was held up or the clock was set"
pub const asked_too_late = "it was asked for after the slot had been given out"
pub const exiting = "the daemon is exiting"

// Returns none for the turn that was chosen.
pub fn postponement(verdict: Verdict, turn: Turn, grid: Grid, model: Model) -> (Reason, Text)? {
  match verdict {
    :chosen => none
    :blocked(:wrong_parity) => (:parity, "it needs an {turn.slots.name} slot")
    :blocked(:busy(name)) => (:busy, "{name} has the transmitter")
    :blocked(:listening(name)) => (:listening, reserved_for(name))
    :blocked(:already_begun) => (:missed, missed)
    :blocked(:too_hot(before)) => (:heat, too_hot(before, turn, grid, model))
    :gives_way(name, due) =>
      (:older_turn, "it would delay {name}, which has waited longer and is due at {due.wall}")
    :stays_behind(name) =>
      (:older_turn, "{name} has waited longer, and a turn that went ahead of it ended late")
    :held(hold) => (:held, held(hold))
  }
}

fn too_hot(before: Millijoules, turn: Turn, grid: Grid, model: Model) -> Text {
  after = model.uncapped_after_sending(before, turn.watts, turn.airtime(grid))
  "the heat would go from {whole_joules(before)} J to {whole_joules(after)} J, "
    + "and the limit is {model.limit} J"
}

pub fn reserved_for(name: Name) -> Text { "the slot is reserved for replies to {name}" }
pub fn held(hold: Hold) -> Text { "{hold.name} holds the slot at {hold.slot.wall}" }
pub fn queue_full(count: Int) -> Text { "{count} turns are already waiting" }

pub fn always_too_hot(turn: Turn) -> Text {
  "{turn.length} at {turn.watts} W would overheat even a cold transmitter"
}

pub fn still_on_air(name: Str, time: Moment) -> Text {
  "{name} has the transmitter, and may not be off it by {time}"
}

pub fn too_many_holds(oldest: Name, limit: holds.Limit) -> Text {
  "{oldest} has waited through {limit.with_noun("hold", "holds")}, which is the limit"
}
