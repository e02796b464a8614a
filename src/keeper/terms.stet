// The terms that the keeper's claims are written in. None of this is run.
part of keeper

spec fn Keeper.is_waiting(self, ticket: Ticket) -> Bool {
  @clients.get(ticket) is some(client) and not client.is_done and @sender != ticket
}

spec fn Keeper.are_waiting(self, tickets: [Ticket], waiting: [Turn]) -> Bool {
  tickets.is_sorted()
    and (every ticket: Ticket {
      if @is_waiting(ticket) { tickets.has(ticket) }
    })
    and tickets.size == waiting.size
    and every position, ticket in tickets {
      @is_waiting(ticket) and @clients[ticket].turn == waiting[position]
    }
}

// Whether there's a verdict for each turn, and all are still waiting but the one that was chosen.
spec fn Keeper.has_verdicts(self, tickets: [Ticket], verdicts: [Verdict]) -> Bool {
  tickets.size == verdicts.size and every position, ticket in tickets {
    @sender == ticket or @is_waiting(ticket) and verdicts[position] is not :chosen
  }
}

// How many of the client's unread events say that its turn was postponed from that slot.
spec fn Keeper.notices(self, ticket: Ticket, slot: Slot) -> Int {
  client = @clients.get(ticket) else return 0
  client.unread.count(event => event is :postponed(postponed) and postponed.slot == slot.wall)
}

spec fn Keeper.was_told(self, ticket: Ticket, slot: Slot, before: Keeper) -> Bool {
  @notices(ticket, slot) > before.notices(ticket, slot)
}

// Whether nothing has changed, except that clients may have been told of postponements.
spec fn Keeper.has_only_told(self, before: Keeper) -> Bool {
  identical(self, Keeper { ..before, clients: @clients })
    and @has_same_turns(before)
    and every ticket: Ticket { @holds_against(ticket) == before.holds_against(ticket) }
    and @has_lost_no_notice(before)
}

spec fn Keeper.has_same_turns(self, before: Keeper) -> Bool {
  every ticket: Ticket {
    (client, earlier) = (@clients.get(ticket), before.clients.get(ticket))
    client?.turn == earlier?.turn and client?.is_done == earlier?.is_done
  }
}

spec fn Keeper.has_lost_no_notice(self, before: Keeper) -> Bool {
  every ticket: Ticket {
    every slot: Slot { @notices(ticket, slot) >= before.notices(ticket, slot) }
  }
}

spec fn Keeper.is_oldest(self, ticket: Ticket) -> Bool {
  @is_waiting(ticket) and every other: Ticket {
    if @is_waiting(other) { ticket <= other }
  }
}

spec fn Keeper.holds_against(self, ticket: Ticket) -> Int {
  @clients.get(ticket)?.holds_against else 0
}

spec fn Keeper.may_hold(self) -> Bool {
  every ticket: Ticket {
    if @is_oldest(ticket) { @holds_against(ticket) < @hold_limit }
  }
}

// Whether a hold that began was counted against the oldest turn, and no other count has changed.
spec fn Keeper.has_counted(self, before: Keeper, has_begun: Bool) -> Bool {
  every ticket, client in @clients {
    added = if has_begun and before.is_oldest(ticket) { 1 } else { 0 }
    client.holds_against == before.holds_against(ticket) + added
  }
}

spec fn Keeper.could_follow(self, ticket: Ticket, hold: Hold) -> Bool {
  @is_waiting(ticket)
    and @clients[ticket].turn.name == hold.name
    and suits(@clients[ticket].turn.slots, hold.slot.number)
}

spec fn Keeper.is_follow_up(self, ticket: Ticket, hold: Hold) -> Bool {
  @could_follow(ticket, hold) and every other: Ticket {
    if @could_follow(other, hold) { ticket <= other }
  }
}

// Whether the held slot went to the follow-up if the heat allowed. If it didn't, the slot two later
// is held if the limit allowed.
spec fn Keeper.has_honored(self, hold: Hold, before: Keeper) -> Bool {
  idle = before.transmitter
  rest = hold.slot.start - idle.stopped_at
  (every ticket, client in before.clients {
    if before.is_follow_up(ticket, hold) {
      if stays_cool(idle.grid, idle.model, idle.heat, rest, client.turn) {
        @sender == ticket
          and @transmitter.booking is some(booked)
          and booked.slot == hold.slot
          and booked.is_firm
      } else {
        (@hold is not none) == before.may_hold()
      }
    }
  })
    and if @hold is some(next) {
      next.name == hold.name
        and next.slot.number == hold.slot.number + 2
        and any ticket: Ticket { before.could_follow(ticket, hold) }
    }
}

// What giving out `slot` does to any hold.
spec fn Keeper.has_followed_hold(self, slot: Slot, before: Keeper) -> Bool {
  @has_counted(before, @hold is not none and @hold != before.hold)
    and if before.hold is some(hold) and slot == hold.slot {
      @has_honored(hold, before)
    } else {
      @hold == before.hold
    }
}

spec fn Keeper.is_within_hold(self, slot: Slot) -> Bool {
  if @hold is some(hold) {
    slot.number < hold.slot.number or slot == hold.slot and slot.start == slot.wall - @booted
  }
}
