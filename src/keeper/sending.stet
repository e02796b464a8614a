// The turn that has been given a slot, until it's put back or has ended.
part of keeper

pub fn Keeper.booked(self) -> Booking? { @transmitter.booking }

// Whether the client that the transmitter is booked for has hung up.
pub fn Keeper.is_withdrawn(self) -> Bool { @sender is some(ticket) and not @clients.has(ticket) }

// Makes the booking firm, just before its turn is started, or says why its slot can't be used.
pub fn Keeper.confirm(edit self) -> Text? {
  claim old @transmitter.booking is some(booked)
    and (result is none) == (booked.is_firm or @transmitter.free_at() <= booked.slot.start)
    and @transmitter.booking?.is_firm == (result is none)

  @transmitter.confirm().map(name => explanations.reserved_for(name))
}

// Gives up the booked slot before anything has been sent. The turn keeps its place in the queue.
pub fn Keeper.put_back(edit self, reason: Reason, explanation: Str) {
  claim if old @sender is some(ticket) and old @transmitter.booking is some(booked) {
    if (old @clients).get(ticket) is some(client) and not client.is_done {
      @is_waiting(ticket)
        and @was_told(ticket, booked.slot, old self)
        and if @last_planned is some(later) and later.number > booked.slot.number {
          @was_told(ticket, later, old self)
        }
    }
  }

  (ticket, Booking { slot, .. }) = @current_booking()
  @transmitter.cancel()
  @sender = none
  @postpone(ticket, slot, reason, explanation)

  // If the daemon was held up, later slots may have gone by while the turn held this one.
  if @last_planned is some(later) and later.number > slot.number {
    @postpone(ticket, later, :missed, explanations.missed)
  }
}

pub fn Keeper.announce_start(edit self) {
  (ticket, Booking { slot, .. }) = @current_booking()
  @tell(ticket, :started(protocol.Started { slot: slot.wall }))
}

// Ends the booked turn, whose stop command has just succeeded.
pub fn Keeper.finish(edit self, now: Now, problem: Text?) {
  // Its heat and its listening count whether or not it failed.
  claim Transmitter.release called
  claim @transmitter.stopped_at >= now.uptime

  // It's late only if the stop came after its allowance. Then its client is told by how much, to
  // the next millisecond, and the turns that it passed aren't passed again.
  claim if old @sender is some(ticket) and old @transmitter.booking is some(ended) {
    excess = now.uptime - (ended.slot.start + ended.turn.length + @transmitter.grid.stop_allowance)
    @in_order_until
        == (if excess > 0s { max(old @in_order_until, ticket) } else { old @in_order_until })
      and if problem is none and (old @clients).get(ticket) is some(client) and not client.is_done {
        @clients[ticket].unread.last() is some(:finished(finished))
          and finished.late_seconds == if excess > 0s { some(excess.round_up(1ms)) } else { none }
      }
  }

  // A hold begins just when a turn that asked for one has been sent, and the limit allows it.
  claim @has_counted(old self, @hold is not none)
  claim if old @sender is some(ticket) and old @transmitter.booking is some(ended) {
    is_sent = problem is none and (old @clients).get(ticket) is some(client) and not client.is_done
    (@hold is not none) == (is_sent and ended.turn.hold and (old self).may_hold())
      and if @hold is some(hold) {
        hold.name == ended.turn.name
          and hold.slot.number.floor_mod(2) == ended.slot.number.floor_mod(2)
          and hold.slot.start > now.uptime
      }
  }

  (ticket, booking) = @current_booking()
  late_seconds = @note_lateness(ticket, booking, now)
  oldest = @waiting().first()  // Once it's released, this turn would seem to be waiting too.
  prove every other: Ticket { @is_oldest(other) == (oldest == other) }
  @transmitter.release(now.uptime)
  @sender = none
  if problem is some(explanation) {
    return @tell(ticket, :failed(protocol.Problem { explanation }))
  }

  hold_refused = @hold_after(ticket, booking, oldest, now)
  finished = protocol.Finished {
    heat_joules: @heat_joules(now),
    listening_until: if booking.turn.listen > 0 { @listening_until(now) } else { none },
    late_seconds,
    held_slot: @hold_at(now)?.slot.wall,
    hold_refused,
  }

  @tell(ticket, :finished(finished))
}

// If the turn was stopped late, this logs it, protects the turns that it passed, and returns by how
// much.
fn Keeper.note_lateness(edit self, ticket: Ticket, booking: Booking, now: Now) -> Duration? {
  (name, grid) = (booking.turn.name, @transmitter.grid)
  due = booking.slot.start + booking.turn.airtime(grid)
  if now.uptime <= due { return none }

  late = (now.uptime - due).round_up(1ms)
  Log.line(
    "turn {name}: ended late by {late}, beyond the --stop-allowance of {grid.stop_allowance}"
  )
  @in_order_until = max(@in_order_until, ticket)
  late
}

fn Keeper.current_booking(self) -> (Ticket, Booking) {
  booking = @transmitter.booking else panic("only the radio's task ends a booking")
  (@sender else panic("a booking has a sender"), booking)
}
