// A reservation keeps the transmitter quiet, so that replies can be heard. There's one at a time.
must only panic explicitly

import ./slots { Uptime }
import ./turns { Name }

pub data Reservation { name: Name, until: Uptime, origin: Origin = :turn }

pub type Origin =
  | turn                       // It follows a turn that listens.
  | request(asked_at: Uptime)  // A program asked to listen.

// Returns what's reserved once `added` joins what there was. The later end stands. A request takes
// over the name either way, and a turn only if its own end is the later.
pub fn combine(existing: Reservation?, take added: Reservation) -> Reservation {
  kept = existing else return added
  if kept.until < added.until { return added }
  match added.origin {
    :turn => kept
    :request(_) => Reservation { ..added, until: kept.until }
  }
}
