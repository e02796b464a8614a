// The state that the daemon's tasks share: the turns that are waiting, the transmitter, and what
// each client has yet to be told. It never waits, and its callers pass in the time.
must only panic explicitly

import system
import tasks
import ./explanations
import ./heat { whole_joules }
import ./holds { Hold }
import ./planner { Verdict }
import ./protocol { Event, Listen, Reason }
import ./slots { Now, Slot, is_on_grid, suits }
import ./transmitter { Booking, Snapshot, Transmitter, stays_cool }
import ./turns { Name, Turn }

part keeper/queue, keeper/listening, keeper/terms

pub shared port Desk = Keeper {
  submit,
  leave,
  dismiss,
  has_events,
  take_events,
  status,
  propose,
  listen,
  tick,
  snapshot,
  listening_end,
  booked,
  is_withdrawn,
  confirm,
  put_back,
  announce_start,
  finish,
}

// Woken when there's a new event or a new booking.
pub const changed = tasks.Notify.new()

pub const max_turns = 200

// Identifies a client's turn.
pub type Ticket = Int

type Client {
  turn: Turn,
  unread: List<Event>,
  explanation: Text? = none,
  is_done: Bool = false,
  holds_against: Int = 0,  // How many holds have begun while its turn was the oldest waiting.
}

pub type Keeper {
  transmitter: Transmitter,
  clients: Map<Ticket, Client> = Map(),  // The oldest is first.
  next_ticket: Ticket = 0,
  sender: Ticket? = none,  // Whose turn the transmitter is booked for.
  booted: Moment,
  last_planned: Slot? = none,
  // The turns before this one were overtaken by a turn that ended late. None is overtaken again
  // while it's the oldest, or a slow stop command could keep it waiting forever.
  in_order_until: Ticket = 0,
  hold: Hold? = none,
  hold_limit: holds.Limit,
}
  claim every ticket, _ in @clients { ticket < @next_ticket }
  claim @clients.keys().is_sorted()

  // The booking is its sender's turn, and a new client never inherits one.
  claim (@sender is none) == (@transmitter.booking is none)
  claim if @sender is some(ticket) and @transmitter.booking is some(booked) {
    ticket < @next_ticket and if @clients.get(ticket) is some(client) { client.turn == booked.turn }
  }

  // While a hold lasts, no turn has the transmitter.
  claim if @hold is some(hold) { hold.is_usable(@transmitter) }

  // No turn waits through more holds than the limit. `tick` and `finish` count each that they
  // begin.
  claim every _, client in @clients { 0 <= client.holds_against <= @hold_limit }
  claim every method { @hold_limit == old @hold_limit }
  claim every pub method except [tick, finish] {
    @hold == old @hold and @has_counted(old self, false)
  }

pub fn Keeper.new(
  take transmitter: Transmitter,
  booted: Moment,
  hold_limit: holds.Limit,
) -> Keeper {
  proved require transmitter.booking is none

  Keeper { transmitter, booted, hold_limit }
}

pub fn Keeper.status(self, now: Now) -> protocol.Status {
  (hold, listening_until) = (@hold_at(now), @listening_until(now))
  protocol.Status {
    heat_joules: @heat_joules(now),
    limit_joules: @transmitter.model.limit,
    sending: @transmitter.booking?.turn.name,
    listening_for: if listening_until is none { none } else { @transmitter.listening?.name },
    listening_until,
    held_for: hold?.name,
    held_slot: hold?.slot.wall,
    waiting: @waiting().map(ticket => {
      client = @client(ticket)
      protocol.Waiting { name: client.turn.name, explanation: client.explanation }
    }),
  }
}

fn Keeper.heat_joules(self, now: Now) -> Int { whole_joules(@transmitter.heat_at(now.uptime)) }

// Gives out the next slot if it's due, and returns how long it is until there's more to do.
pub fn Keeper.tick(edit self, now: Now) -> Duration {
  spec timetable = (old @transmitter).grid
  spec coming = timetable.next_slot(now.booted(old @booted), now.uptime)
  spec begun = timetable.next_slot(now.booted(old @booted), now.uptime - timetable.length)
  spec is_due = coming.start - now.uptime <= 500ms

  // No slot is marked as dealt with unless each waiting turn has got it, or been told why not.
  claim @last_planned == if is_due { coming } else { begun }
  claim if is_due and (old @last_planned)?.number != coming.number {
    every ticket: Ticket {
      if (old self).is_waiting(ticket) { @sender == ticket or @was_told(ticket, coming, old self) }
    }
  }

  // Nor is one skipped without a word, as after a pause or a jump of the clock.
  claim if old @last_planned is some(planned) and planned.number < begun.number {
    every ticket: Ticket {
      if (old self).is_waiting(ticket) { @was_told(ticket, begun, old self) }
    }
  }

  // A hold lasts until its slot is given out or missed.
  spec lasting = (old self).hold_at(now)
  claim if lasting is some(hold)
      and hold.slot.number <= coming.number
      and is_due
      and (old @last_planned)?.number != coming.number {
    @has_honored(hold, old self)
  } else {
    @hold == lasting
  }

  claim @has_counted(old self, @hold is not none and @hold != lasting)

  @hold = @hold_at(now)
  @booted = now.booted(@booted)
  grid = @transmitter.grid
  slot = grid.next_slot(@booted, now.uptime)
  current = grid.next_slot(@booted, now.uptime - grid.length)
  if @last_planned is some(planned) and planned.number < current.number {
    @report_missed(current)
    @last_planned = current
  }

  left = slot.start - now.uptime
  if left > planner.lead {
    @last_planned = current
    return left - planner.lead
  }

  prove @has_same_turns(old self) and @sender == old @sender
  prove every ticket: Ticket { @is_waiting(ticket) == (old self).is_waiting(ticket) }
  prove every ticket: Ticket { @is_oldest(ticket) == (old self).is_oldest(ticket) }
  prove every ticket: Ticket { @holds_against(ticket) == (old self).holds_against(ticket) }
  prove @may_hold() == (old self).may_hold()
  prove @hold == lasting
  if @last_planned?.number != slot.number { @plan(slot) }
  @last_planned = slot
  left
}

pub fn Keeper.snapshot(self) -> Snapshot { Snapshot { transmitter: @transmitter, booted: @booted } }

pub fn Keeper.booked(self) -> Booking? { @transmitter.booking }

// Whether the client that the transmitter is booked for has hung up.
pub fn Keeper.is_withdrawn(self) -> Bool { @sender is some(ticket) and not @clients.has(ticket) }

// Makes the booking firm, just before its turn is started, or says why its slot can't be used.
pub fn Keeper.confirm(edit self) -> Text? {
  claim old @transmitter.booking is some(booked)
    and (result is none) == (booked.is_firm or @transmitter.free_at() <= booked.slot.start)
    and @transmitter.booking?.is_firm == (result is none)

  @transmitter.confirm().map(name => explanations.reserved_for(name))
}

// Gives up the booked slot before anything has been sent. The turn keeps its place in the queue.
pub fn Keeper.put_back(edit self, reason: Reason, explanation: Str) {
  claim if old @sender is some(ticket) and old @transmitter.booking is some(booked) {
    if (old @clients).get(ticket) is some(client) and not client.is_done {
      @is_waiting(ticket)
        and @was_told(ticket, booked.slot, old self)
        and if @last_planned is some(later) and later.number > booked.slot.number {
          @was_told(ticket, later, old self)
        }
    }
  }

  (ticket, Booking { slot, .. }) = @current_booking()
  @transmitter.cancel()
  @sender = none
  @postpone(ticket, slot, reason, explanation)

  // If the daemon was held up, later slots may have gone by while the turn held this one.
  if @last_planned is some(later) and later.number > slot.number {
    @postpone(ticket, later, :missed, explanations.missed)
  }
}

pub fn Keeper.announce_start(edit self) {
  (ticket, Booking { slot, .. }) = @current_booking()
  @tell(ticket, :started(protocol.Started { slot: slot.wall }))
}

// Ends the booked turn, whose stop command has just succeeded.
pub fn Keeper.finish(edit self, now: Now, problem: Text?) {
  // Its heat and its listening count whether or not it failed.
  claim Transmitter.release called
  claim @transmitter.stopped_at >= now.uptime

  // It's late only if the stop came after its allowance. Then its client is told by how much, to
  // the next millisecond, and the turns that it passed aren't passed again.
  claim if old @sender is some(ticket) and old @transmitter.booking is some(ended) {
    excess = now.uptime - (ended.slot.start + ended.turn.length + @transmitter.grid.stop_allowance)
    @in_order_until
        == (if excess > 0s { max(old @in_order_until, ticket) } else { old @in_order_until })
      and if problem is none and (old @clients).get(ticket) is some(client) and not client.is_done {
        @clients[ticket].unread.last() is some(:finished(finished))
          and finished.late_seconds == if excess > 0s { some(excess.round_up(1ms)) } else { none }
      }
  }

  // A hold begins just when a turn that asked for one has been sent, and the limit allows it.
  claim @has_counted(old self, @hold is not none)
  claim if old @sender is some(ticket) and old @transmitter.booking is some(ended) {
    is_sent = problem is none and (old @clients).get(ticket) is some(client) and not client.is_done
    (@hold is not none) == (is_sent and ended.turn.hold and (old self).may_hold())
      and if @hold is some(hold) {
        hold.name == ended.turn.name
          and hold.slot.number.floor_mod(2) == ended.slot.number.floor_mod(2)
          and hold.slot.start > now.uptime
      }
  }

  (ticket, booking) = @current_booking()
  late_seconds = @note_lateness(ticket, booking, now)
  oldest = @waiting().first()  // Once it's released, this turn would seem to be waiting too.
  prove every other: Ticket { @is_oldest(other) == (oldest == other) }
  @transmitter.release(now.uptime)
  @sender = none
  if problem is some(explanation) {
    return @tell(ticket, :failed(protocol.Problem { explanation }))
  }

  hold_refused = @hold_after(ticket, booking, oldest, now)
  finished = protocol.Finished {
    heat_joules: @heat_joules(now),
    listening_until: if booking.turn.listen > 0 { @listening_until(now) } else { none },
    late_seconds,
    held_slot: @hold_at(now)?.slot.wall,
    hold_refused,
  }

  @tell(ticket, :finished(finished))
}

// If the turn was stopped late, this logs it, protects the turns that it passed, and returns by how
// much.
fn Keeper.note_lateness(edit self, ticket: Ticket, booking: Booking, now: Now) -> Duration? {
  (name, grid) = (booking.turn.name, @transmitter.grid)
  due = booking.slot.start + booking.turn.airtime(grid)
  if now.uptime <= due { return none }

  late = (now.uptime - due).round_up(1ms)
  Log.line(
    "turn {name}: ended late by {late}, beyond the --stop-allowance of {grid.stop_allowance}"
  )
  @in_order_until = max(@in_order_until, ticket)
  late
}

// Begins any hold that the turn asked for, or says why the limit prevents it.
fn Keeper.hold_after(edit self, ticket: Ticket, sent: Booking, oldest: Ticket?, now: Now) -> Text? {
  proved require @transmitter.booking is none

  // Its client may have hung up or been dismissed while the stop command ran.
  is_wanted = sent.turn.hold and @clients.get(ticket) is some(client) and not client.is_done
  if not is_wanted { return none }
  @begin_hold(sent.turn.name, @slot_to_hold(sent.slot, now), oldest)
}

// Begins a hold and counts it against the oldest waiting turn, or says why the limit prevents it.
fn Keeper.begin_hold(edit self, name: Name, slot: Slot, oldest: Ticket?) -> Text? {
  proved require Hold(name, slot).is_usable(@transmitter)
  claim (result is none)
    == if oldest is some(ticket) { (old self).holds_against(ticket) < @hold_limit }
  claim @hold == if result is none { some(Hold(name, slot)) } else { old @hold }
  claim identical(self, Keeper { ..old self, clients: @clients, hold: @hold })
  claim @has_same_turns(old self) and @has_lost_no_notice(old self)
  claim every ticket: Ticket {
    added = if result is none and oldest == ticket { 1 } else { 0 }
    @holds_against(ticket) == (old self).holds_against(ticket) + added
  }

  if oldest is some(ticket) {
    edit client = @clients.get(ticket) else panic("a waiting turn has a client")
    if client.holds_against >= @hold_limit {
      return explanations.too_many_holds(client.turn.name, @hold_limit)
    }

    client.holds_against += 1
  }

  @hold = Hold(name, slot)
  none
}

// Returns the first slot that's even or odd like `started`, and is neither reserved nor given out.
fn Keeper.slot_to_hold(self, started: Slot, now: Now) -> Slot {
  (grid, booted) = (@transmitter.grid, now.booted(@booted))
  coming = grid.next_slot(booted, now.uptime)
  open = if @last_planned?.number == coming.number {
    coming.start + grid.length
  } else {
    coming.start
  }

  grid.first_like(started, booted, max(open, @transmitter.free_at()))
}

// Since the last tick, the clock may have been set or the held slot missed.
fn Keeper.hold_at(self, now: Now) -> Hold? {
  claim if @hold is some(hold) and hold.slot.wall - now.booted(@booted) == hold.slot.start {
    result == if now.uptime < hold.slot.start { some(hold) } else { none }
  }

  claim if result is some(kept) {
    @hold is some(hold) and kept.soonest <= hold.soonest and now.uptime < kept.slot.start
  }

  hold = try @hold
  hold.at(now.uptime, now.booted(@booted), @transmitter)
}

fn Keeper.current_booking(self) -> (Ticket, Booking) {
  booking = @transmitter.booking else panic("only the radio's task ends a booking")
  (@sender else panic("a booking has a sender"), booking)
}

fn Keeper.report_missed(edit self, slot: Slot) {
  claim @has_only_told(old self)
  claim every ticket: Ticket {
    if @is_waiting(ticket) { @was_told(ticket, slot, old self) }
  }

  tickets = @waiting()
  for position, ticket in tickets {
    invariant @has_only_told(old self)
    invariant every told in tickets[..position] { @was_told(told, slot, old self) }

    @postpone(ticket, slot, :missed, explanations.missed)
  }
}

fn Keeper.plan(edit self, slot: Slot) {
  proved require is_on_grid(slot, @transmitter.grid), @is_within_hold(slot)
  claim @has_lost_no_notice(old self)
  claim every ticket: Ticket {
    if (old self).is_waiting(ticket) { @sender == ticket or @was_told(ticket, slot, old self) }
  }

  claim @has_followed_hold(slot, old self)

  tickets = @waiting()
  waiting = tickets.map(ticket => copy @client(ticket).turn)
  verdicts = @plan_by_hold(tickets, waiting, slot) else @plan_by_age(tickets, waiting, slot)
  if verdicts.has(:chosen) { changed.wake_all() }

  (grid, model) = (@transmitter.grid, @transmitter.model)
  spec booked = self
  for position, verdict in verdicts {
    invariant @has_only_told(booked)
    invariant every told in tickets[..position] { @sender == told or @was_told(told, slot, booked) }

    why = explanations.postponement(verdict, waiting[position], grid, model)
    if why is some((reason, explanation)) {
      @postpone(tickets[position], slot, reason, explanation)
    }
  }
}

fn Keeper.plan_by_age(edit self, tickets: [Ticket], waiting: [Turn], slot: Slot) -> List<Verdict> {
  proved require is_on_grid(slot, @transmitter.grid), @are_waiting(tickets, waiting), @hold is none
  claim @has_verdicts(tickets, result)
  claim identical(self, Keeper { ..old self, transmitter: @transmitter, sender: @sender })

  is_in_order = tickets.first() is some(oldest) and oldest < @in_order_until
  verdicts = planner.plan(edit @transmitter, waiting, slot, is_in_order)
  if verdicts.find(:chosen) is some(position) { @sender = tickets[position] }
  verdicts
}

// Returns none if no hold decides who gets the slot.
fn Keeper.plan_by_hold(
  edit self,
  tickets: [Ticket],
  waiting: [Turn],
  slot: Slot,
) -> List<Verdict>? {
  proved require is_on_grid(slot, @transmitter.grid), @are_waiting(tickets, waiting)
  proved require @is_within_hold(slot)
  claim @has_followed_hold(slot, old self)
  claim @has_lost_no_notice(old self) and @transmitter.grid == old @transmitter.grid
  claim if result is some(verdicts) {
    @has_verdicts(tickets, verdicts)
  } else {
    @hold is none and @are_waiting(tickets, waiting)
  }

  prove every ticket: Ticket { @is_oldest(ticket) == (tickets.first() == ticket) }
  hold = try @hold
  var verdicts = waiting.map(turn => planner.pass_over(@transmitter, turn, slot, hold))
  if slot.number < hold.slot.number { return verdicts }

  @hold = none
  position = try hold.follow_up(waiting)
  prove (old self).could_follow(tickets[position], hold)
  prove every at, ticket in tickets {
    if (old self).could_follow(ticket, hold) { position <= at }
  }

  prove (old self).is_follow_up(tickets[position], hold)
  prove every ticket: Ticket {
    (old self).is_follow_up(ticket, hold) == (tickets[position] == ticket)
  }

  verdicts[position] = planner.book(edit @transmitter, waiting[position], slot)
  if verdicts[position] is :chosen {
    @sender = tickets[position]
    _ = @transmitter.confirm()  // The slot was promised, so no listener may take it now.
    return verdicts
  }

  // The follow-up is too hot, so the slot is left for cooling if the limit allows another hold.
  grid = @transmitter.grid
  two_later = grid.first_like(slot, @booted, slot.start + grid.length)
  prove two_later.number == slot.number + 2
  prove (old self).may_hold() == (@holds_against(tickets[0]) < @hold_limit)
  if @begin_hold(hold.name, two_later, tickets.first()) is none { verdicts } else { none }
}
