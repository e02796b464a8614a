// Requests to listen, which don't join the queue.
part of keeper

// Why the slots that were asked for can't be kept quiet.
pub data Clash { explanation: Text }

// Returns the snapshot that `listen` would leave, so that it can be saved before anything changes.
pub fn Keeper.propose(self, request: Listen, now: Now) -> Snapshot fails Clash {
  claim if succeeds {
    identical(result.transmitter, @transmitter_with(request, now))
      and result.booted == now.booted(@booted)
  }

  Snapshot { transmitter: @transmitter_with(request, now), booted: now.booted(@booted) }
}

// Reserves the slots that follow `now`.
pub fn Keeper.listen(edit self, request: Listen, now: Now) fails Clash {
  claim if fails { identical(self, old self) }
  claim if succeeds {
    identical(@transmitter, (old self).transmitter_with(request, now))
  }

  // It adds no heat, books nothing, and leaves each turn in its place.
  claim identical(self, Keeper { ..old self, transmitter: @transmitter })
  claim @transmitter.differs_only_in_listening(old @transmitter)

  @transmitter = @transmitter_with(request, now)
}

// Returns a copy of the transmitter, with the slots reserved.
fn Keeper.transmitter_with(self, request: Listen, now: Now) -> Transmitter fails Clash {
  spec next = @transmitter.grid.next_slot(now.booted(@booted), now.uptime)
  spec end = next.start + @transmitter.grid.length * request.count

  // Only a turn or a hold that's in the way is a reason to refuse.
  claim succeeds
    == (@transmitter.is_off_by(next.start, now.uptime)
      and if @hold is some(hold) { end <= hold.soonest })
  claim if succeeds {
    result.differs_only_in_listening(@transmitter)
      and result.listening is some(reserved)
      and reserved.name == request.name
      and reserved.origin == :request(now.uptime)
      and reserved.until == max(end, @transmitter.listening?.until else end)
  }

  var transmitter = copy @transmitter
  booted = now.booted(@booted)
  from = transmitter.grid.next_slot(booted, now.uptime).start
  until = from + transmitter.grid.length * request.count
  if @hold is some(hold) and hold.soonest < until {
    fail Clash { explanation: explanations.held(hold) }
  }

  if not transmitter.listen(request.name, now.uptime, from, until) {
    name: Text = transmitter.booking?.turn.name else "a turn"
    fail Clash { explanation: explanations.still_on_air(name, booted + from) }
  }

  transmitter
}

// When the latest reservation ends, or ended.
pub fn Keeper.listening_end(self) -> slots.Uptime? { @transmitter.listening?.until }

// Returns the end of the reservation by the wall clock, or none if it's over.
fn Keeper.listening_until(self, now: Now) -> Moment? {
  end = try @listening_end()
  if now.uptime < end { now.booted(@booted) + end } else { none }
}
