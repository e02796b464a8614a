// The turns that are waiting, and what each client has yet to be told.
part of keeper

pub type Admission = admitted(Ticket) | refused(Text)

pub fn Keeper.submit(edit self, turn: Turn, now: Now) -> Admission {
  claim (result is :admitted(_))
    == ((old @clients).size < 200
      and (turn.watts - @transmitter.model.cooling)
          * (turn.length + @transmitter.grid.stop_allowance).ms()
        <= @transmitter.model.limit * 1000)
  claim if result is :admitted(ticket) {
    not (old @clients).has(ticket) and @is_waiting(ticket) and @clients[ticket].turn == turn
  }

  claim if result is :admitted(ticket) {
    every older, _ in old @clients { older < ticket }
  }

  // If the coming slot has been given out already, the turn is told that it's too late for it.
  claim if result is :admitted(ticket) and @last_planned is some(slot) and now.uptime < slot.start {
    @notices(ticket, slot) > 0
  }

  if not @transmitter.model.allows(0, turn.watts, turn.airtime(@transmitter.grid)) {
    return :refused(explanations.always_too_hot(turn))
  }

  if @clients.size >= max_turns { return :refused(explanations.queue_full(max_turns)) }
  ticket = @next_ticket
  @next_ticket += 1
  ahead = @clients.count((_, client) => not client.is_done)
  @clients[ticket] = Client { turn, unread: [] }
  @tell(ticket, :queued(protocol.Queued { ahead }))
  if @last_planned is some(slot) and now.uptime < slot.start {
    @postpone(ticket, slot, :missed, explanations.asked_too_late)
  }

  :admitted(ticket)
}

// Forgets a client that has hung up, and so withdraws its turn.
pub fn Keeper.leave(edit self, ticket: Ticket) {
  claim not @is_waiting(ticket)
    and @is_withdrawn() == (@sender == ticket or (old self).is_withdrawn())
  claim every other: Ticket {
    other == ticket or @clients.get(other) == (old @clients).get(other)
  }

  if @clients.get(ticket) is some(client) and not client.is_done {
    Log.line("turn {client.turn.name}: withdrawn")
  }

  @clients.retain((other, _) => other != ticket)
}

// Gives a client its last event, because the daemon is exiting.
pub fn Keeper.dismiss(edit self, ticket: Ticket) {
  if @client(ticket).is_done { return }
  problem = protocol.Problem { explanation: explanations.exiting }
  @tell(ticket, if @sender == ticket { :failed(problem) } else { :refused(problem) })
}

pub fn Keeper.has_events(self, ticket: Ticket) -> Bool { not @client(ticket).unread.is_empty() }

pub fn Keeper.take_events(edit self, ticket: Ticket) -> List<Event> {
  edit client = @clients.get(ticket) else panic("a ticket isn't used after its client has left")
  replace(edit client.unread, [])
}

fn Keeper.waiting(self) -> List<Ticket> {
  claim every ticket: Ticket { result.has(ticket) == @is_waiting(ticket) }
  claim result.is_sorted()

  @clients.filter_map((ticket, client) => {
    if client.is_done or @sender == ticket { none } else { some(ticket) }
  })
}

fn Keeper.client(self, ticket: Ticket) -> read Client {
  @clients.get(ticket) else panic("a ticket isn't used after its client has left")
}

fn Keeper.postpone(edit self, ticket: Ticket, slot: Slot, reason: Reason, explanation: Str) {
  claim @has_only_told(old self)
  claim if @is_waiting(ticket) { @was_told(ticket, slot, old self) }

  @tell(ticket, :postponed(protocol.Postponed { slot: slot.wall, reason, explanation }))
}

fn Keeper.tell(edit self, ticket: Ticket, take event: Event) {
  edit client = @clients.get(ticket) else return  // The sender may have hung up.
  if client.is_done { return }                    // It may have been dismissed, too.
  Log.line("turn {client.turn.name}: {system.unquoted_line(event.describe())}")
  if event is :postponed(postponed) { client.explanation = postponed.explanation }
  client.is_done = event.is_last()
  client.unread.push(event)
  changed.wake_all()
}
