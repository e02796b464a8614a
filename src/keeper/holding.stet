// When a hold begins and ends, and who gets a slot while one lasts.
part of keeper

// Begins any hold that the turn asked for, or says why the limit prevents it.
fn Keeper.hold_after(edit self, ticket: Ticket, sent: Booking, oldest: Ticket?, now: Now) -> Text? {
  proved require @transmitter.booking is none

  // Its client may have hung up or been dismissed while the stop command ran.
  is_wanted = sent.turn.hold and @clients.get(ticket) is some(client) and not client.is_done
  if not is_wanted { return none }
  @begin_hold(sent.turn.name, @slot_to_hold(sent.slot, now), oldest)
}

// Returns the first slot that's even or odd like `started`, and is neither reserved nor given out.
fn Keeper.slot_to_hold(self, started: Slot, now: Now) -> Slot {
  (grid, booted) = (@transmitter.grid, now.booted(@booted))
  coming = grid.next_slot(booted, now.uptime)
  open = if @last_planned?.number == coming.number {
    coming.start + grid.length
  } else {
    coming.start
  }

  grid.first_like(started, booted, max(open, @transmitter.free_at()))
}

// Begins a hold and counts it against the oldest waiting turn, or says why the limit prevents it.
fn Keeper.begin_hold(edit self, name: Name, slot: Slot, oldest: Ticket?) -> Text? {
  proved require Hold(name, slot).is_usable(@transmitter)
  claim (result is none)
    == if oldest is some(ticket) { (old self).holds_against(ticket) < @hold_limit }
  claim @hold == if result is none { some(Hold(name, slot)) } else { old @hold }
  claim identical(self, Keeper { ..old self, clients: @clients, hold: @hold })
  claim @has_same_turns(old self) and @has_lost_no_notice(old self)
  claim every ticket: Ticket {
    added = if result is none and oldest == ticket { 1 } else { 0 }
    @holds_against(ticket) == (old self).holds_against(ticket) + added
  }

  if oldest is some(ticket) {
    edit client = @clients.get(ticket) else panic("a waiting turn has a client")
    if client.holds_against >= @hold_limit {
      return explanations.too_many_holds(client.turn.name, @hold_limit)
    }

    client.holds_against += 1
  }

  @hold = Hold(name, slot)
  none
}

// Since the last tick, the clock may have been set or the held slot missed.
fn Keeper.hold_at(self, now: Now) -> Hold? {
  claim if @hold is some(hold) and hold.slot.wall - now.booted(@booted) == hold.slot.start {
    result == if now.uptime < hold.slot.start { some(hold) } else { none }
  }

  claim if result is some(kept) {
    @hold is some(hold) and kept.soonest <= hold.soonest and now.uptime < kept.slot.start
  }

  hold = try @hold
  hold.at(now.uptime, now.booted(@booted), @transmitter)
}

// Returns none if no hold decides who gets the slot.
fn Keeper.plan_by_hold(
  edit self,
  tickets: [Ticket],
  waiting: [Turn],
  slot: Slot,
) -> List<Verdict>? {
  proved require is_on_grid(slot, @transmitter.grid), @are_waiting(tickets, waiting)
  proved require @is_within_hold(slot)
  claim @has_followed_hold(slot, old self)
  claim @has_lost_no_notice(old self) and @transmitter.grid == old @transmitter.grid
  claim if result is some(verdicts) {
    @has_verdicts(tickets, verdicts)
  } else {
    @hold is none and @are_waiting(tickets, waiting)
  }

  prove every ticket: Ticket { @is_oldest(ticket) == (tickets.first() == ticket) }
  hold = try @hold
  var verdicts = waiting.map(turn => planner.pass_over(@transmitter, turn, slot, hold))
  if slot.number < hold.slot.number { return verdicts }

  @hold = none
  position = try hold.follow_up(waiting)
  prove (old self).could_follow(tickets[position], hold)
  prove every at, ticket in tickets {
    if (old self).could_follow(ticket, hold) { position <= at }
  }

  prove (old self).is_follow_up(tickets[position], hold)
  prove every ticket: Ticket {
    (old self).is_follow_up(ticket, hold) == (tickets[position] == ticket)
  }

  verdicts[position] = planner.book(edit @transmitter, waiting[position], slot)
  if verdicts[position] is :chosen {
    @sender = tickets[position]
    _ = @transmitter.confirm()  // The slot was promised, so no listener may take it now.
    return verdicts
  }

  // The follow-up is too hot, so the slot is left for cooling if the limit allows another hold.
  grid = @transmitter.grid
  two_later = grid.first_like(slot, @booted, slot.start + grid.length)
  prove two_later.number == slot.number + 2
  prove (old self).may_hold() == (@holds_against(tickets[0]) < @hold_limit)
  if @begin_hold(hold.name, two_later, tickets.first()) is none { verdicts } else { none }
}
