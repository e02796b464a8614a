import ../station { slot }

test "a hold counts against the oldest waiting turn alone" {
  var keeper = cold_keeper()
  _ = keeper.admit(Turn { ..beacon, hold: true })
  tickets = [keeper.admit(beacon), keeper.admit(call)]
  _ = keeper.tick(at(14.5s))
  keeper.finish(at(24s), none)
  expect tickets.map(ticket => keeper.client(ticket).holds_against) == [1, 0]
}

test "a slot that was given out or went by before the stop isn't the one that's held" {
  (ticked, stopped, held) = each((59s, 59.6s, 4), (59.5s, 59.6s, 6), (59s, 60s, 6), (30s, 95s, 8))
  var keeper = keeper_in_contact(listen: 0)
  _ = keeper.tick(at(ticked))
  keeper.finish(at(stopped), none)
  expect keeper.status(at(stopped)).held_slot == slot(held).wall
}

test "a turn that's withdrawn while its stop runs begins no hold" {
  var keeper = keeper_in_contact(listen: 0)
  if each(true, false) { keeper.leave(0) } else { keeper.dismiss(0) }
  keeper.finish(at(39s), none)
  expect keeper.status(at(39s)).held_for is none
}

test "when the clock is set, a hold keeps its slot if it can" {
  (listen, clock_moved, held) = each<(turns.SlotCount, Duration, Int?)>(
    (1, -20ms, 4),
    (0, 20ms, 4),
    (1, 20ms, 6),  // Slot 4 now begins before the replies are over.
    (1, -29s, 4),
    (1, -31s, 2),
    (1, -1h, 4 - 240),
    (1, 20s, none),
    (0, 1h, none),
  )
  var keeper = keeper_in_contact(listen)
  keeper.finish(at(39s), none)
  expect keeper.status(at(40s, clock_moved)).held_slot == held.map(number => slot(number).wall)

  var time = 40s
  (older, follow_up) = (keeper.admit(beacon, time), keeper.admit(call, time))
  while keeper.sender is none { time += keeper.tick(at(time, clock_moved)) }
  expect keeper.sender == if held is none { older } else { follow_up }
  expect held is none or keeper.transmitter.booking?.slot.number == held
}

test "however often the clock is set, a hold lasts under two slots longer" (moves: [i8; 50]) {
  var keeper = keeper_in_contact(listen: each(0, 1)), clock_moved = 0s
  keeper.finish(at(39s), none)
  for second, move in moves {
    clock_moved += 100ms * move - 10s
    _ = keeper.tick(at(40s + 1s * second, clock_moved))
  }

  expect keeper.status(at(90s, clock_moved)).held_for is none
}

// The rules for holds, by the numbers of slots, and with none of the keeper's code.
data PlainHolds {
  waiting: List<PlainTurn> = [],
  hold: (Text, Int)? = none,
  quiet_until: Int = 0,
  joules: Int = 0,
  stopped_second: Int = 0,
}

data PlainTurn { ticket: Ticket, turn: Turn, against: Int = 0 }

fn can_use(turn: Turn, number: Int) -> Bool {
  turn.slots != (if number % 2 == 0 { :odd } else { :even })
}

fn PlainHolds.joules_after(self, turn: Turn, number: Int, seconds: Int) -> Int {
  rested = max(@joules - 25 * (number * 15 - @stopped_second), 0)
  (rested + (turn.watts - 25) * seconds).clamp(0, 6000)
}

fn PlainHolds.begin(edit self, name: Str, number: Int) -> Bool {
  if not @waiting.is_empty() {
    if @waiting[0].against == hold_limit { return false }
    @waiting[0].against += 1
  }

  @hold = (name, number)
  true
}

// Returns the reasons that each turn is given, or none if no hold decides who gets the slot.
fn PlainHolds.give_out(edit self, number: Int) -> List<List<Reason>>? {
  (name, held) = try copy @hold
  var reasons = @waiting.map(next => List.filled(1, @reason(next.turn, number)))
  if number < held { return reasons }

  @hold = none
  position = try @waiting.find_where(next => next.turn.name == name and can_use(next.turn, number))
  turn = @waiting[position].turn
  if [0, turn.length.seconds() + 1].all(keyed => @joules_after(turn, number, keyed) <= 3000) {
    reasons[position] = []
  } else {
    if not @begin(name, number + 2) { return none }
    reasons[position] = [:heat]
  }

  reasons
}

fn PlainHolds.reason(self, turn: Turn, number: Int) -> Reason {
  if not can_use(turn, number) {
    :parity
  } else if number < @quiet_until {
    :listening
  } else {
    :held
  }
}

// Returns the held slot, if a hold begins.
fn PlainHolds.finish(edit self, turn: Turn, started: Int, seconds: Int, is_sent: Bool) -> Int? {
  @joules = @joules_after(turn, started, seconds)
  @stopped_second = started * 15 + seconds
  if turn.listen > 0 { @quiet_until = @stopped_second.ceil_div(15) + turn.listen }

  var held = started
  while held * 15 <= @stopped_second or held < @quiet_until { held += 2 }
  if turn.hold and is_sent and @begin(turn.name, held) { held } else { none }
}

type Few = Int where 0 <= it <= 2
type Fate = sent | sent_late(UpTo30) | failed | put_back

data Wish { name: Few, power: Few, slots: slots.Parity, listen: Few, is_last: Bool }
type Wishes = List<Wish> where it.size <= 3

// What happens before a slot is given out, and then to the turn that gets it.
data Round { wishes: Wishes, leaver: UpTo30?, fate: Fate }
type Rounds = List<Round> where it.size <= 60

fn Wish.turn(self) -> Turn {
  (name, watts) = (["contact", "contact", "rival"][@name], [200, 50, 5][@power])
  Turn { name, length: 12s, watts, slots: @slots, listen: @listen, hold: not @is_last }
}

test "holds agree with a plain model of their rules" (rounds: Rounds) {
  var keeper = cold_keeper(), plain = PlainHolds {}, number = 0
  for round in rounds {
    number = max(number, plain.stopped_second / 15) + 1
    _ = keeper.tick(at(15s * number - 1s))
    if round.leaver is some(position) and position < plain.waiting.size {
      keeper.leave(plain.waiting.remove(position).ticket)
    }

    for turn in round.wishes.map(wish => wish.turn()) {
      plain.waiting.push(PlainTurn { ticket: keeper.admit(turn, 15s * number - 1s), turn })
    }

    compare_slot(edit keeper, edit plain, number)
    compare_ending(edit keeper, edit plain, number, round.fate)
    shown = keeper.status(at(1s * max(number * 15, plain.stopped_second)))
    expect shown.held_for == plain.hold.map(hold => copy hold.0)
    expect shown.held_slot == plain.hold.map(hold => slot(hold.1).wall)
  }
}

fn compare_slot(edit keeper: Keeper, edit plain: PlainHolds, number: Int) {
  for waiting in plain.waiting { _ = keeper.take_events(waiting.ticket) }
  var without_hold = Keeper { ..keeper, hold: none }
  _ = keeper.tick(at(15s * number - 500ms))
  _ = without_hold.tick(at(15s * number - 500ms))
  expected =
    plain.give_out(number) else plain.waiting.map(waiting => without_hold.reasons(waiting.ticket))
  for position, waiting in plain.waiting {
    expect keeper.reasons(waiting.ticket) == expected[position]
    expect (keeper.sender == waiting.ticket) == expected[position].is_empty()
  }
}

fn compare_ending(edit keeper: Keeper, edit plain: PlainHolds, number: Int, fate: Fate) {
  position = plain.waiting.find_where(waiting => keeper.sender == waiting.ticket) else return
  if fate is :put_back { return keeper.put_back(:disk, "it's full") }

  PlainTurn { ticket, turn, .. } = plain.waiting.remove(position)
  seconds = if fate is :sent_late(extra) { 14 + extra } else { 12 }
  keeper.finish(at(15s * number + 1s * seconds), if fate is :failed { "it broke" } else { none })
  held = plain.finish(turn, number, seconds, fate is not :failed)
  if fate is :failed { return }

  [:finished(finished)] = keeper.take_events(ticket) else panic("it didn't finish")
  expect finished.held_slot == held.map(later => slot(later).wall)
  expect (finished.hold_refused is not none) == (turn.hold and held is none)
  if finished.hold_refused is some(why) { expect why.starts_with(plain.waiting[0].turn.name) }
}
