// Every occasion on which the state is saved. Each writes all of it, and they differ in two ways.
//
// A save that can come during a turn mustn't block the other tasks, or a disk that has hung would
// hold up the stop. The radio's own two come while the transmitter is off, so they may block.
//
// A save that doesn't block is left running if it's canceled or runs out of time, and could then
// land after a later one. So none of those can be canceled, and only the last has a time limit.
import cores
import semaphore
import tasks
import ./clocks
import ./explanations
import ./keeper { Desk }
import ./locks { Folder }
import ./protocol { Event, Listen, refusal }
import ./saved
import ./slots { Now, Uptime }
import ./transmitter { Snapshot }

// Its one permit is held from taking a snapshot until that's saved, or an older one could land
// last.
pub shared port Saving = semaphore.Semaphore

const listening_check_interval = 250ms
const time_limit_at_exit = 5s

// Returns what it saved. This one can be canceled, since the turn is then called off.
pub fn before_turn(folder: Folder) -> Snapshot { save_blocking(folder) }

// If this fails, the file still has the last turn as unfinished, which errs on the safe side.
pub fn between_turns(folder: Folder) {
  _ = tasks.uncanceled(forever, () => save_blocking(folder)) catch e { log_failure(e) }
}

// Saves soon after each reservation ends, so that a reboot can't bring it back. It runs until it's
// canceled.
pub fn whenever_listening_ends(folder: Folder) {
  var saved_end: Uptime? = none
  while tasks.sleep(listening_check_interval) is :woke {
    if Desk.listening_end() is some(end) and end != saved_end and end <= clocks.now().uptime {
      save_within(folder, forever)
      saved_end = end
    }
  }
}

// All that the file can lack by now is how much of a reservation is left.
pub fn at_exit(folder: Folder) {
  if Desk.listening_end() is not none { save_within(folder, time_limit_at_exit) }
}

// Answers a request to listen, which only takes effect once it's on the disk. It keeps the permit
// until it has been granted or taken back, so only the wait for that permit can be canceled.
pub fn reserve(folder: Folder, request: Listen) -> Event {
  claim never uses programs

  // A listener is only told that it has its slots once they're on the disk, and reserved.
  claim if result is :listening(told) {
    last Desk.propose(asked, now) returned proposed
      and asked == request
      and Desk.listen(request, now) returned _
      and last saved.save(target, kept) returned _
      and identical(target, folder)
      and identical(kept, proposed)
      and kept.transmitter.listening is some(reserved)
      and told.listening_until == kept.booted + reserved.until
  }

  // One that's refused has reserved nothing.
  claim result is :listening(_) or not Desk.listen returned _

  now = clocks.now()
  semaphore.with_permit(Saving, () => {
    tasks.uncanceled(forever, () => save_and_grant(folder, request, now))
  }) catch _ {
    refusal(explanations.exiting)
  }
}

fn save_and_grant(folder: Folder, request: Listen, now: Now) -> Event {
  proposed = Desk.propose(request, now) catch e { return refusal(e.explanation) }
  write_without_blocking(folder, proposed) catch e {
    return take_back(folder, "the reservation couldn't be recorded: {e}")
  }

  // A turn or a hold may have begun during the save.
  Desk.listen(request, now) catch e { return take_back(folder, e.explanation) }
  reserved = proposed.transmitter.listening else panic("the proposal has the reservation")
  :listening(protocol.Listening { listening_until: proposed.booted + reserved.until })
}

// Takes a refused request out of the file. Even a save that fails may have put it there.
fn take_back(folder: Folder, explanation: Str) -> Event {
  write_without_blocking(folder, Desk.snapshot()) catch e { log_failure(e) }
  refusal(explanation)
}

fn save_blocking(folder: Folder) -> Snapshot {
  semaphore.with_permit(Saving, () => {
    snapshot = Desk.snapshot()
    saved.save(folder, snapshot)
    snapshot
  })
}

fn save_within(folder: Folder, time_limit: Duration) {
  tasks.uncanceled(time_limit, () => {
    semaphore.with_permit(Saving, () => write_without_blocking(folder, Desk.snapshot()))
  }) catch e {
    log_failure(e)
  }
}

// The caller holds the permit.
fn write_without_blocking(folder: Folder, snapshot: Snapshot) {
  cores.without_blocking(() => saved.save(folder, snapshot))
}

fn log_failure<E: Shown>(failure: E) { Log.line("the state couldn't be saved: {failure}") }
