// Gives out each slot, and tells the other turns why they didn't get it.
part of keeper

// Gives out the next slot if it's due, and returns how long it is until there's more to do.
pub fn Keeper.tick(edit self, now: Now) -> Duration {
  spec timetable = (old @transmitter).grid
  spec coming = timetable.next_slot(now.booted(old @booted), now.uptime)
  spec begun = timetable.next_slot(now.booted(old @booted), now.uptime - timetable.length)
  spec is_due = coming.start - now.uptime <= 500ms

  // No slot is marked as dealt with unless each waiting turn has got it, or been told why not.
  claim @last_planned == if is_due { coming } else { begun }
  claim if is_due and (old @last_planned)?.number != coming.number {
    every ticket: Ticket {
      if (old self).is_waiting(ticket) { @sender == ticket or @was_told(ticket, coming, old self) }
    }
  }

  // Nor is one skipped without a word, as after a pause or a jump of the clock.
  claim if old @last_planned is some(planned) and planned.number < begun.number {
    every ticket: Ticket {
      if (old self).is_waiting(ticket) { @was_told(ticket, begun, old self) }
    }
  }

  // A hold lasts until its slot is given out or missed.
  spec lasting = (old self).hold_at(now)
  claim if lasting is some(hold)
      and hold.slot.number <= coming.number
      and is_due
      and (old @last_planned)?.number != coming.number {
    @has_honored(hold, old self)
  } else {
    @hold == lasting
  }

  claim @has_counted(old self, @hold is not none and @hold != lasting)

  @hold = @hold_at(now)
  @booted = now.booted(@booted)
  grid = @transmitter.grid
  slot = grid.next_slot(@booted, now.uptime)
  current = grid.next_slot(@booted, now.uptime - grid.length)
  if @last_planned is some(planned) and planned.number < current.number {
    @report_missed(current)
    @last_planned = current
  }

  left = slot.start - now.uptime
  if left > planner.lead {
    @last_planned = current
    return left - planner.lead
  }

  prove @has_same_turns(old self) and @sender == old @sender
  prove every ticket: Ticket { @is_waiting(ticket) == (old self).is_waiting(ticket) }
  prove every ticket: Ticket { @is_oldest(ticket) == (old self).is_oldest(ticket) }
  prove every ticket: Ticket { @holds_against(ticket) == (old self).holds_against(ticket) }
  prove @may_hold() == (old self).may_hold()
  prove @hold == lasting
  if @last_planned?.number != slot.number { @plan(slot) }
  @last_planned = slot
  left
}

fn Keeper.report_missed(edit self, slot: Slot) {
  claim @has_only_told(old self)
  claim every ticket: Ticket {
    if @is_waiting(ticket) { @was_told(ticket, slot, old self) }
  }

  tickets = @waiting()
  for position, ticket in tickets {
    invariant @has_only_told(old self)
    invariant every told in tickets[..position] { @was_told(told, slot, old self) }

    @postpone(ticket, slot, :missed, explanations.missed)
  }
}

fn Keeper.plan(edit self, slot: Slot) {
  proved require is_on_grid(slot, @transmitter.grid), @is_within_hold(slot)
  claim @has_lost_no_notice(old self)
  claim every ticket: Ticket {
    if (old self).is_waiting(ticket) { @sender == ticket or @was_told(ticket, slot, old self) }
  }

  claim @has_followed_hold(slot, old self)

  tickets = @waiting()
  waiting = tickets.map(ticket => copy @client(ticket).turn)
  verdicts = @plan_by_hold(tickets, waiting, slot) else @plan_by_age(tickets, waiting, slot)
  if verdicts.has(:chosen) { changed.wake_all() }

  (grid, model) = (@transmitter.grid, @transmitter.model)
  spec booked = self
  for position, verdict in verdicts {
    invariant @has_only_told(booked)
    invariant every told in tickets[..position] { @sender == told or @was_told(told, slot, booked) }

    why = explanations.postponement(verdict, waiting[position], grid, model)
    if why is some((reason, explanation)) {
      @postpone(tickets[position], slot, reason, explanation)
    }
  }
}

fn Keeper.plan_by_age(edit self, tickets: [Ticket], waiting: [Turn], slot: Slot) -> List<Verdict> {
  proved require is_on_grid(slot, @transmitter.grid), @are_waiting(tickets, waiting), @hold is none
  claim @has_verdicts(tickets, result)
  claim identical(self, Keeper { ..old self, transmitter: @transmitter, sender: @sender })

  is_in_order = tickets.first() is some(oldest) and oldest < @in_order_until
  verdicts = planner.plan(edit @transmitter, waiting, slot, is_in_order)
  if verdicts.find(:chosen) is some(position) { @sender = tickets[position] }
  verdicts
}
