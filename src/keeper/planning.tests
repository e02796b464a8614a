import ../reservations { Reservation }
import ../station { grid, model, slot }

test "a slot is given out once, shortly before it begins" {
  var keeper = cold_keeper()
  first = keeper.admit(call)
  _ = keeper.admit(beacon)
  expect keeper.tick(at(1s)) == 13.5s and keeper.transmitter.booking is none
  expect keeper.tick(at(14.5s)) == 500ms and keeper.transmitter.booking?.slot == slot(1)
  _ = keeper.tick(at(14.6s))
  expect keeper.reasons(first) == [:parity]
}

test "a postponement for heat gives the numbers" {
  var keeper = Keeper(Transmitter(grid, model, 0s, 3_000_000), Moment.epoch(), hold_limit)
  ticket = keeper.admit(call)
  _ = keeper.tick(at(29.5s))
  expect keeper.take_events(ticket)[0].describe()
    == "postponed from 1970-01-01T00:00:30.000Z: "
      + "the heat would go from 2250 J to 3250 J, and the limit is 3000 J"
}

test "a postponement for heat gives the numbers after the limit has been lowered" {
  hot = Transmitter(grid, heat.Model { ..model, limit: 1000 }, 0s, 2_428_000)
  var keeper = Keeper(hot, Moment.epoch(), hold_limit)
  ticket = keeper.admit(Turn { ..beacon, length: 12s, watts: 50 })
  _ = keeper.tick(at(14.5s))
  expect keeper.client(ticket).explanation
    == "the heat would go from 2053 J to 2378 J, and the limit is 1000 J"
}

type Seconds = Int where 1 <= it <= 10

test "the figures for heat are apart by what the turn and its allowance would add" (
  watts: heat.Watts,
  seconds: Seconds,
  allowance: Seconds,
  room: u16,
  excess: u16,
) {
  added = (watts - 25) * (seconds + allowance)
  limit = max(added, 1) + Int(room)
  before = min(limit - added, limit) + 1 + Int(excess)
  hot = Transmitter(
    slots.Grid { ..grid, stop_allowance: 1s * allowance },
    heat.Model { ..model, limit },
    stopped_at: 15s,
    heat: before * 1000,
  )
  var keeper = Keeper(hot, Moment.epoch(), hold_limit)
  ticket = keeper.admit(Turn { ..beacon, length: 1s * seconds, watts })
  _ = keeper.tick(at(14.5s))
  after = max(before + added, 0)
  expect keeper.client(ticket).explanation
    == "the heat would go from {before} J to {after} J, and the limit is {limit} J"
}

test "a turn that gives way is told to whom" {
  var keeper = cold_keeper()
  _ = keeper.admit(call)
  ticket = keeper.admit(Turn { ..beacon, listen: 1 })
  _ = keeper.tick(at(14.5s))
  expect keeper.take_events(ticket)[0].describe()
    == "postponed from 1970-01-01T00:00:15.000Z: "
      + "it would delay call, which has waited longer and is due at 1970-01-01T00:00:30.000Z"
}

test "each postponement carries the reason that a program can act on" {
  free = Transmitter(grid, model, 0s)
  replies = Reservation { name: "call", until: 30s }
  (state, older, reason) = each<(Transmitter, List<Turn>, Reason)>(
    (copy free, [copy beacon], :busy),
    (copy free, [copy call], :older_turn),
    (Transmitter(grid, model, 0s, listening: replies), [], :listening),
    (Transmitter(grid, model, 0s, 6_000_000), [], :heat),
    (Transmitter(grid, model, 16s), [], :missed),
  )
  var keeper = Keeper(state, Moment.epoch(), hold_limit)
  for turn in older { _ = keeper.admit(turn) }
  ticket = keeper.admit(Turn { ..beacon, listen: 1 })
  _ = keeper.tick(at(14.5s))
  expect keeper.reasons(ticket) == [reason]
}

test "a slot that passes during a pause or a jump of the clock is reported, and not used" {
  var keeper = cold_keeper()
  ticket = keeper.admit(beacon)
  _ = keeper.tick(at(1s))
  later = each(at(15.2s), at(1h), at(2s, clock_moved: 20s))
  for _ in 0..2 { _ = keeper.tick(later) }
  expect keeper.reasons(ticket) == [:missed] and keeper.transmitter.booking is none
}

type Quarters = Int where 0 <= it <= 9
type Move = pass(Quarters) | ask | give_up_slot | stop

test "no slot goes by a waiting turn without a word" (moves: List<Move>) {
  seconds = slots.Grid { length: 1s, tolerance: 100ms, stop_allowance: 1s }
  var keeper = Keeper(Transmitter(seconds, model, 0s), Moment.epoch(), hold_limit)
  var now = at(0s), asked_at = Map<Ticket, Moment>()
  _ = keeper.tick(now)
  for move in moves {
    is_booked = keeper.booked() is not none
    match move {
      :pass(quarters) => now = at(now.uptime + 250ms * quarters)
      :ask => if keeper.submit(beacon, now) is :admitted(ticket) { asked_at[ticket] = now.wall }
      :give_up_slot => if is_booked { keeper.put_back(:disk, "it's full") }
      :stop => if is_booked { keeper.finish(now, none) }
    }

    _ = keeper.tick(now)
    last_closed = (now.wall + 500ms).round_down(1s)
    for ticket in keeper.waiting().filter(ticket => asked_at[ticket] < last_closed) {
      events = keeper.client(ticket).unread
      expect events.any(event => event is :postponed(postponed) and postponed.slot == last_closed)
    }
  }
}

data Rival { seconds: UpTo30, watts: UpTo30, listens: Bool, stop_seconds: UpTo30 }

test "however late turns end, the oldest loses its slot only once" (rivals: List<Rival>, heat: u8) {
  var keeper =
    Keeper(Transmitter(grid, model, 0s, 6_000_000 - Int(heat) * 20_000), Moment.epoch(), hold_limit)
  oldest = keeper.admit(call)
  var by_ticket = Map<Ticket, Rival>(), due_in = Set<Int>(), number = 1
  for rival in rivals.first_items(20) {
    listen = if rival.listens { 1 } else { 0 }
    turn = Turn { name: "rival", length: 1s * (1 + rival.seconds), watts: 1 + rival.watts, listen }
    by_ticket[keeper.admit(turn)] = rival
  }

  loop {
    due = keeper.transmitter.earliest_slot(call, slot(number)) else panic("it was admitted")
    due_in.add(due.number)
    expect due_in.size <= 2

    _ = keeper.tick(at(slot(number).start - 500ms))
    if keeper.sender == oldest { return }
    if keeper.sender is some(ticket) {
      Rival { seconds, stop_seconds, .. } = by_ticket[ticket]
      keeper.finish(at(slot(number).start + 1s * (1 + seconds + stop_seconds)), none)
    }

    number = max(number, keeper.transmitter.stopped_at / 15s) + 1
  }
}
