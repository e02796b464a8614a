// What's proved about a restart. Each rule compares the transmitter that was saved with the one
// that's restored, however the wall clock has been set, and whichever options the new run has.
part of saved

// What's saved can always be read back, unchanged.
pub fn reads_back(snapshot: Snapshot, now: Uptime) -> Bool {
  claim succeeds and result

  decode(encode(snapshot, now)) == state_of(snapshot.transmitter, snapshot.booted, now)
}

// `passed` is the time that has really gone by since the last stop, which the daemon doesn't know.
data Restart {
  saved: Snapshot,
  saved_at: Uptime,
  grid: Grid,
  model: Model,
  now: Now,
  passed: Duration,
}

const millennium = 24h * 365_250

spec fn Restart.is_possible(self) -> Bool {
  0s <= @saved.transmitter.stopped_at <= millennium
    and 0s <= @now.uptime <= millennium
    and (@now.wall - Moment.epoch()).abs() <= millennium
    and 0s <= @until_asked() <= min(@passed, millennium)
    and 0s <= @saved_at <= millennium
    and @until_saved() <= @passed
    and (@is_same_boot() or @passed >= max(@until_asked(), @until_saved()) + @now.uptime)
}

spec fn Restart.until_saved(self) -> Duration { @saved_at - @saved.transmitter.stopped_at }

// How long after the last stop the daemon was asked to listen. The restart came later than that.
spec fn Restart.until_asked(self) -> Duration {
  some(:request(asked_at)) = @saved.transmitter.listening?.origin else return 0s
  max(asked_at - @saved.transmitter.stopped_at, 0s)
}

spec fn Restart.is_same_boot(self) -> Bool {
  @passed == @now.uptime - @saved.transmitter.stopped_at
}

fn Restart.restored(self) -> Transmitter {
  restore(state_of(@saved.transmitter, @saved.booted, @saved_at), @grid, @model, @now).transmitter
}

pub proof fn restart_is_safe(restart: Restart) {
  require restart.is_possible()

  spec before = restart.saved.transmitter
  spec after = restart.restored()
  spec cooled = max(before.heat - restart.model.cooling * restart.passed.ms(), 0)

  claim after.booking is none and after.stopped_at == restart.now.uptime
  claim after.grid == restart.grid and after.model == restart.model

  // The transmitter gets no credit for cooling that it may not have had.
  claim after.heat >= cooled

  // A turn that was booked may have been on the air for any length of time.
  claim if before.booking is some(booked) {
    after.heat >= before.heat
      and (booked.turn.watts <= restart.model.cooling or after.heat >= restart.model.limit * 2000)
  }

  // So the heat is at least what the old run would have counted, had the turn lasted until now.
  claim if before.booking is not none {
    after.heat >= before.heat_at(before.stopped_at + restart.passed)
  }

  // No time for replies is lost. If a booked turn listens, its slots follow the new run's stop.
  claim if before.booking is some(booked) and booked.turn.listen > 0 {
    after.listening is some(kept)
      and kept.until - after.stopped_at >= before.grid.length * booked.turn.listen
  } else if before.listening is some(reserved) and 0s <= reserved.until <= millennium {
    after.listening is some(kept)
      and kept.until - after.stopped_at >= reserved.until - before.stopped_at - restart.passed
  }

  // Nor is any that was asked for, whatever turn was booked.
  claim if before.listening is some(reserved)
      and reserved.origin is :request(_)
      and 0s <= reserved.until <= millennium {
    after.listening is some(kept)
      and kept.until - after.stopped_at >= reserved.until - before.stopped_at - restart.passed
  }

  // Between turns, restarting leaves no more of it than there was when it was asked for.
  claim if before.booking is none
      and before.listening is some(reserved)
      and reserved.origin is :request(asked_at)
      and 0s <= asked_at <= reserved.until <= millennium {
    after.listening is some(kept) and kept.until - after.stopped_at <= reserved.until - asked_at
  }

  // Nor does it leave more of any listening than there was when it was saved, unless a booked turn
  // has its own to add.
  claim if (before.booking?.turn.listen else 0) == 0
      and before.listening is some(reserved)
      and reserved.until.abs() <= millennium {
    after.listening is some(kept)
      and kept.until - after.stopped_at <= max(reserved.until - restart.saved_at, 0s)
  }

  // When it was saved makes no difference to the heat.
  claim after.heat == Restart { ..restart, saved_at: 0s }.restored().heat

  // Between turns, a restart of the daemon alone adds nothing to either wait.
  claim if before.booking is none and restart.is_same_boot() {
    after.heat == cooled and after.listening == before.listening
  }
}
