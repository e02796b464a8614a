import json
import ./reservations { Reservation }
import ./station { grid, model, slot }

const call = Turn { name: "call", length: 9s, watts: 125, slots: :even, listen: 1 }
const beacon = Turn { name: "beacon", length: 9s, watts: 5 }
const hold_limit = 2

fn at(uptime: Duration, clock_moved: Duration = 0s) -> Now {
  Now { wall: Moment.epoch() + uptime + clock_moved, uptime }
}

fn cold_keeper() -> Keeper {
  Keeper(Transmitter(grid, model, 0s), Moment.epoch(), hold_limit)
}

fn Keeper.admit(edit self, turn: Turn, time: Duration = 0s) -> Ticket {
  :admitted(ticket) = @submit(turn, at(time)) else panic("the turn was refused")
  expect @take_events(ticket) is [:queued(_)]
  ticket
}

fn Keeper.reasons(edit self, ticket: Ticket) -> List<Reason> {
  @take_events(ticket).filter_map(event => {
    if event is :postponed(postponed) { some(postponed.reason) } else { none }
  })
}

test "a slot is given out once, shortly before it begins" {
  var keeper = cold_keeper()
  first = keeper.admit(call)
  _ = keeper.admit(beacon)
  expect keeper.tick(at(1s)) == 13.5s and keeper.transmitter.booking is none
  expect keeper.tick(at(14.5s)) == 500ms and keeper.transmitter.booking?.slot == slot(1)
  _ = keeper.tick(at(14.6s))
  expect keeper.reasons(first) == [:parity]
}

test "a postponement for heat gives the numbers" {
  var keeper = Keeper(Transmitter(grid, model, 0s, 3_000_000), Moment.epoch(), hold_limit)
  ticket = keeper.admit(call)
  _ = keeper.tick(at(29.5s))
  expect keeper.take_events(ticket)[0].describe()
    == "postponed from 1970-01-01T00:00:30.000Z: "
      + "the heat would go from 2250 J to 3250 J, and the limit is 3000 J"
}

test "a postponement for heat gives the numbers after the limit has been lowered" {
  hot = Transmitter(grid, heat.Model { ..model, limit: 1000 }, 0s, 2_428_000)
  var keeper = Keeper(hot, Moment.epoch(), hold_limit)
  ticket = keeper.admit(Turn { ..beacon, length: 12s, watts: 50 })
  _ = keeper.tick(at(14.5s))
  expect keeper.client(ticket).explanation
    == "the heat would go from 2053 J to 2378 J, and the limit is 1000 J"
}

type Seconds = Int where 1 <= it <= 10

test "the figures for heat are apart by what the turn and its allowance would add" (
  watts: heat.Watts,
  seconds: Seconds,
  allowance: Seconds,
  room: u16,
  excess: u16,
) {
  added = (watts - 25) * (seconds + allowance)
  limit = max(added, 1) + Int(room)
  before = min(limit - added, limit) + 1 + Int(excess)
  hot = Transmitter(
    slots.Grid { ..grid, stop_allowance: 1s * allowance },
    heat.Model { ..model, limit },
    stopped_at: 15s,
    heat: before * 1000,
  )
  var keeper = Keeper(hot, Moment.epoch(), hold_limit)
  ticket = keeper.admit(Turn { ..beacon, length: 1s * seconds, watts })
  _ = keeper.tick(at(14.5s))
  after = max(before + added, 0)
  expect keeper.client(ticket).explanation
    == "the heat would go from {before} J to {after} J, and the limit is {limit} J"
}

test "a turn that gives way is told to whom" {
  var keeper = cold_keeper()
  _ = keeper.admit(call)
  ticket = keeper.admit(Turn { ..beacon, listen: 1 })
  _ = keeper.tick(at(14.5s))
  expect keeper.take_events(ticket)[0].describe()
    == "postponed from 1970-01-01T00:00:15.000Z: "
      + "it would delay call, which has waited longer and is due at 1970-01-01T00:00:30.000Z"
}

test "each postponement carries the reason that a program can act on" {
  free = Transmitter(grid, model, 0s)
  replies = Reservation { name: "call", until: 30s }
  (state, older, reason) = each<(Transmitter, List<Turn>, Reason)>(
    (copy free, [copy beacon], :busy),
    (copy free, [copy call], :older_turn),
    (Transmitter(grid, model, 0s, listening: replies), [], :listening),
    (Transmitter(grid, model, 0s, 6_000_000), [], :heat),
    (Transmitter(grid, model, 16s), [], :missed),
  )
  var keeper = Keeper(state, Moment.epoch(), hold_limit)
  for turn in older { _ = keeper.admit(turn) }
  ticket = keeper.admit(Turn { ..beacon, listen: 1 })
  _ = keeper.tick(at(14.5s))
  expect keeper.reasons(ticket) == [reason]
}

test "a slot that passes during a pause or a jump of the clock is reported, and not used" {
  var keeper = cold_keeper()
  ticket = keeper.admit(beacon)
  _ = keeper.tick(at(1s))
  later = each(at(15.2s), at(1h), at(2s, clock_moved: 20s))
  for _ in 0..2 { _ = keeper.tick(later) }
  expect keeper.reasons(ticket) == [:missed] and keeper.transmitter.booking is none
}

test "a turn is late from the end of its allowance, and the amount is rounded up" {
  (stopped, field) = each(
    (25s, ""),
    (25s + 1us, `,"late_seconds":0.001`),
    (25_001ms, `,"late_seconds":0.001`),
    (27_001ms + 1us, `,"late_seconds":2.002`),
  )
  var keeper = cold_keeper()
  ticket = keeper.admit(beacon)
  _ = keeper.tick(at(14.5s))
  keeper.finish(at(stopped, clock_moved: each(0s, 1h, -1h)), none)
  expect json.encode(keeper.take_events(ticket))
    == `[{"event":"finished","heat_joules":0` + field + `}]`
}

type Quarters = Int where 0 <= it <= 9
type Move = pass(Quarters) | ask | give_up_slot | stop

test "no slot goes by a waiting turn without a word" (moves: List<Move>) {
  seconds = slots.Grid { length: 1s, tolerance: 100ms, stop_allowance: 1s }
  var keeper = Keeper(Transmitter(seconds, model, 0s), Moment.epoch(), hold_limit)
  var now = at(0s), asked_at = Map<Ticket, Moment>()
  _ = keeper.tick(now)
  for move in moves {
    is_booked = keeper.booked() is not none
    match move {
      :pass(quarters) => now = at(now.uptime + 250ms * quarters)
      :ask => if keeper.submit(beacon, now) is :admitted(ticket) { asked_at[ticket] = now.wall }
      :give_up_slot => if is_booked { keeper.put_back(:disk, "it's full") }
      :stop => if is_booked { keeper.finish(now, none) }
    }

    _ = keeper.tick(now)
    last_closed = (now.wall + 500ms).round_down(1s)
    for ticket in keeper.waiting().filter(ticket => asked_at[ticket] < last_closed) {
      events = keeper.client(ticket).unread
      expect events.any(event => event is :postponed(postponed) and postponed.slot == last_closed)
    }
  }
}

type UpTo30 = Int where 0 <= it <= 30

data Rival { seconds: UpTo30, watts: UpTo30, listens: Bool, stop_seconds: UpTo30 }

test "however late turns end, the oldest loses its slot only once" (rivals: List<Rival>, heat: u8) {
  var keeper =
    Keeper(Transmitter(grid, model, 0s, 6_000_000 - Int(heat) * 20_000), Moment.epoch(), hold_limit)
  oldest = keeper.admit(call)
  var by_ticket = Map<Ticket, Rival>(), due_in = Set<Int>(), number = 1
  for rival in rivals.first_items(20) {
    listen = if rival.listens { 1 } else { 0 }
    turn = Turn { name: "rival", length: 1s * (1 + rival.seconds), watts: 1 + rival.watts, listen }
    by_ticket[keeper.admit(turn)] = rival
  }

  loop {
    due = keeper.transmitter.earliest_slot(call, slot(number)) else panic("it was admitted")
    due_in.add(due.number)
    expect due_in.size <= 2

    _ = keeper.tick(at(slot(number).start - 500ms))
    if keeper.sender == oldest { return }
    if keeper.sender is some(ticket) {
      Rival { seconds, stop_seconds, .. } = by_ticket[ticket]
      keeper.finish(at(slot(number).start + 1s * (1 + seconds + stop_seconds)), none)
    }

    number = max(number, keeper.transmitter.stopped_at / 15s) + 1
  }
}

test "a hold counts against the oldest waiting turn alone" {
  var keeper = cold_keeper()
  _ = keeper.admit(Turn { ..beacon, hold: true })
  tickets = [keeper.admit(beacon), keeper.admit(call)]
  _ = keeper.tick(at(14.5s))
  keeper.finish(at(24s), none)
  expect tickets.map(ticket => keeper.client(ticket).holds_against) == [1, 0]
}

// Its turn is booked for slot 2, and asks for a hold.
fn keeper_in_contact(listen: turns.SlotCount) -> Keeper {
  var keeper = cold_keeper()
  _ = keeper.admit(Turn { ..call, listen, hold: true })
  _ = keeper.tick(at(29.5s))
  keeper
}

test "a slot that was given out or went by before the stop isn't the one that's held" {
  (ticked, stopped, held) = each((59s, 59.6s, 4), (59.5s, 59.6s, 6), (59s, 60s, 6), (30s, 95s, 8))
  var keeper = keeper_in_contact(listen: 0)
  _ = keeper.tick(at(ticked))
  keeper.finish(at(stopped), none)
  expect keeper.status(at(stopped)).held_slot == slot(held).wall
}

test "a turn that's withdrawn while its stop runs begins no hold" {
  var keeper = keeper_in_contact(listen: 0)
  if each(true, false) { keeper.leave(0) } else { keeper.dismiss(0) }
  keeper.finish(at(39s), none)
  expect keeper.status(at(39s)).held_for is none
}

test "when the clock is set, a hold keeps its slot if it can" {
  (listen, clock_moved, held) = each<(turns.SlotCount, Duration, Int?)>(
    (1, -20ms, 4),
    (0, 20ms, 4),
    (1, 20ms, 6),  // Slot 4 now begins before the replies are over.
    (1, -29s, 4),
    (1, -31s, 2),
    (1, -1h, 4 - 240),
    (1, 20s, none),
    (0, 1h, none),
  )
  var keeper = keeper_in_contact(listen)
  keeper.finish(at(39s), none)
  expect keeper.status(at(40s, clock_moved)).held_slot == held.map(number => slot(number).wall)

  var time = 40s
  (older, follow_up) = (keeper.admit(beacon, time), keeper.admit(call, time))
  while keeper.sender is none { time += keeper.tick(at(time, clock_moved)) }
  expect keeper.sender == if held is none { older } else { follow_up }
  expect held is none or keeper.transmitter.booking?.slot.number == held
}

test "however often the clock is set, a hold lasts under two slots longer" (moves: [i8; 50]) {
  var keeper = keeper_in_contact(listen: each(0, 1)), clock_moved = 0s
  keeper.finish(at(39s), none)
  for second, move in moves {
    clock_moved += 100ms * move - 10s
    _ = keeper.tick(at(40s + 1s * second, clock_moved))
  }

  expect keeper.status(at(90s, clock_moved)).held_for is none
}

// The rules for holds, by the numbers of slots, and with none of the keeper's code.
data PlainHolds {
  waiting: List<PlainTurn> = [],
  hold: (Text, Int)? = none,
  quiet_until: Int = 0,
  joules: Int = 0,
  stopped_second: Int = 0,
}

data PlainTurn { ticket: Ticket, turn: Turn, against: Int = 0 }

fn can_use(turn: Turn, number: Int) -> Bool {
  turn.slots != (if number % 2 == 0 { :odd } else { :even })
}

fn PlainHolds.joules_after(self, turn: Turn, number: Int, seconds: Int) -> Int {
  rested = max(@joules - 25 * (number * 15 - @stopped_second), 0)
  (rested + (turn.watts - 25) * seconds).clamp(0, 6000)
}

fn PlainHolds.begin(edit self, name: Str, number: Int) -> Bool {
  if not @waiting.is_empty() {
    if @waiting[0].against == hold_limit { return false }
    @waiting[0].against += 1
  }

  @hold = (name, number)
  true
}

// Returns the reasons that each turn is given, or none if the old rules give the slot out.
fn PlainHolds.give_out(edit self, number: Int) -> List<List<Reason>>? {
  (name, held) = try copy @hold
  var reasons = @waiting.map(next => List.filled(1, @reason(next.turn, number)))
  if number < held { return reasons }

  @hold = none
  position = try @waiting.find_where(next => next.turn.name == name and can_use(next.turn, number))
  turn = @waiting[position].turn
  if [0, turn.length.seconds() + 1].all(keyed => @joules_after(turn, number, keyed) <= 3000) {
    reasons[position] = []
  } else {
    if not @begin(name, number + 2) { return none }
    reasons[position] = [:heat]
  }

  reasons
}

fn PlainHolds.reason(self, turn: Turn, number: Int) -> Reason {
  if not can_use(turn, number) {
    :parity
  } else if number < @quiet_until {
    :listening
  } else {
    :held
  }
}

// Returns the held slot, if a hold begins.
fn PlainHolds.finish(edit self, turn: Turn, started: Int, seconds: Int, is_sent: Bool) -> Int? {
  @joules = @joules_after(turn, started, seconds)
  @stopped_second = started * 15 + seconds
  if turn.listen > 0 { @quiet_until = @stopped_second.ceil_div(15) + turn.listen }

  var held = started
  while held * 15 <= @stopped_second or held < @quiet_until { held += 2 }
  if turn.hold and is_sent and @begin(turn.name, held) { held } else { none }
}

type Few = Int where 0 <= it <= 2
type Fate = sent | sent_late(UpTo30) | failed | put_back

data Wish { name: Few, power: Few, slots: slots.Parity, listen: Few, is_last: Bool }
type Wishes = List<Wish> where it.size <= 3

// What happens before a slot is given out, and then to the turn that gets it.
data Round { wishes: Wishes, leaver: UpTo30?, fate: Fate }
type Rounds = List<Round> where it.size <= 60

fn Wish.turn(self) -> Turn {
  (name, watts) = (["contact", "contact", "rival"][@name], [200, 50, 5][@power])
  Turn { name, length: 12s, watts, slots: @slots, listen: @listen, hold: not @is_last }
}

test "holds agree with a plain model of their rules" (rounds: Rounds) {
  var keeper = cold_keeper(), plain = PlainHolds {}, number = 0
  for round in rounds {
    number = max(number, plain.stopped_second / 15) + 1
    _ = keeper.tick(at(15s * number - 1s))
    if round.leaver is some(position) and position < plain.waiting.size {
      keeper.leave(plain.waiting.remove(position).ticket)
    }

    for turn in round.wishes.map(wish => wish.turn()) {
      plain.waiting.push(PlainTurn { ticket: keeper.admit(turn, 15s * number - 1s), turn })
    }

    compare_slot(edit keeper, edit plain, number)
    compare_ending(edit keeper, edit plain, number, round.fate)
    shown = keeper.status(at(1s * max(number * 15, plain.stopped_second)))
    expect shown.held_for == plain.hold.map(hold => copy hold.0)
    expect shown.held_slot == plain.hold.map(hold => slot(hold.1).wall)
  }
}

fn compare_slot(edit keeper: Keeper, edit plain: PlainHolds, number: Int) {
  for waiting in plain.waiting { _ = keeper.take_events(waiting.ticket) }
  var without_hold = Keeper { ..keeper, hold: none }
  _ = keeper.tick(at(15s * number - 500ms))
  _ = without_hold.tick(at(15s * number - 500ms))
  expected =
    plain.give_out(number) else plain.waiting.map(waiting => without_hold.reasons(waiting.ticket))
  for position, waiting in plain.waiting {
    expect keeper.reasons(waiting.ticket) == expected[position]
    expect (keeper.sender == waiting.ticket) == expected[position].is_empty()
  }
}

fn compare_ending(edit keeper: Keeper, edit plain: PlainHolds, number: Int, fate: Fate) {
  position = plain.waiting.find_where(waiting => keeper.sender == waiting.ticket) else return
  if fate is :put_back { return keeper.put_back(:disk, "it's full") }

  PlainTurn { ticket, turn, .. } = plain.waiting.remove(position)
  seconds = if fate is :sent_late(extra) { 14 + extra } else { 12 }
  keeper.finish(at(15s * number + 1s * seconds), if fate is :failed { "it broke" } else { none })
  held = plain.finish(turn, number, seconds, fate is not :failed)
  if fate is :failed { return }

  [:finished(finished)] = keeper.take_events(ticket) else panic("it didn't finish")
  expect finished.held_slot == held.map(later => slot(later).wall)
  expect (finished.hold_refused is not none) == (turn.hold and held is none)
  if finished.hold_refused is some(why) { expect why.starts_with(plain.waiting[0].turn.name) }
}
