// Answers a request to listen, which only takes effect once it's on the disk, and records there
// when listening runs out.
import cores
import semaphore
import tasks
import ./clocks
import ./folders { Folder }
import ./keeper { Desk, Snapshot }
import ./protocol { Event, Listen, refusal }
import ./saved { Saving }
import ./slots { Now, Uptime }

pub fn reserve(folder: Folder, request: Listen) -> Event {
  claim never uses programs

  // A listener is only told that it has its slots once they're on the disk, and reserved.
  claim if result is :listening(told) {
    last Desk.propose(asked, now) returned proposed
      and asked == request
      and Desk.listen(request, now) returned _
      and last saved.save(target, kept) returned _
      and identical(target, folder)
      and identical(kept, proposed)
      and kept.transmitter.listening is some(reserved)
      and told.listening_until == kept.booted + reserved.until
  }

  // One that's refused has reserved nothing.
  claim result is :listening(_) or not Desk.listen returned _

  now = clocks.now()
  semaphore.with_permit(Saving, () => {
    tasks.uncanceled(forever, () => record(folder, request, now))
  }) catch _ {
    refusal("the daemon is exiting")
  }
}

fn record(folder: Folder, request: Listen, now: Now) -> Event {
  proposed = Desk.propose(request, now) catch e { return refusal(e.explanation) }
  save_without_blocking(folder, proposed) catch e {
    return take_back(folder, "the reservation couldn't be recorded: {e}")
  }

  // A turn or a hold may have begun during the save.
  Desk.listen(request, now) catch e { return take_back(folder, e.explanation) }
  reserved = proposed.transmitter.listening else panic("the proposal has the reservation")
  :listening(protocol.Listening { listening_until: proposed.booted + reserved.until })
}

// Even a save that fails may have replaced the file.
fn take_back(folder: Folder, explanation: Str) -> Event {
  save_without_blocking(folder, Desk.snapshot()) catch e {
    Log.line("the state couldn't be saved: {e}")
  }

  refusal(explanation)
}

// Saves the state soon after each reservation ends, so that a reboot can't bring it back.
pub fn record_ends(folder: Folder) {
  var recorded: Uptime? = none
  while tasks.sleep(250ms) is :woke {
    if Desk.listening_end() is some(end) and end != recorded and end <= clocks.now().uptime {
      record_time_left(folder, forever)
      recorded = end
    }
  }
}

// A save that's given up on could land after a later one, so only the last may have a time limit.
pub fn record_time_left(folder: Folder, time_limit: Duration) {
  if Desk.listening_end() is none { return }
  tasks.uncanceled(time_limit, () => {
    semaphore.with_permit(Saving, () => save_without_blocking(folder, Desk.snapshot()))
  }) catch e {
    Log.line("the state couldn't be saved: {e}")
  }
}

// A turn may be on the air, and a disk that has hung mustn't hold up its stop.
fn save_without_blocking(folder: Folder, snapshot: Snapshot) {
  cores.without_blocking(() => saved.save(folder, snapshot))
}
