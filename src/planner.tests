import ./slots { Parity }
import ./station { grid, model, slot }

const call = Turn { name: "call", length: 9s, watts: 5, slots: :even }
const beacon = Turn { name: "beacon", length: 9s, watts: 5, slots: :odd }

fn plan_first_slot(waiting: [Turn], joules: u16 = 0) -> List<Verdict> {
  var transmitter = Transmitter(grid, model, 0s, Int(joules) * 1000)
  plan(edit transmitter, waiting, slot(0))
}

test "the oldest turn that can use the slot gets it" {
  expect plan_first_slot([beacon, call, call])
    == [:blocked(:wrong_parity), :chosen, :blocked(:busy("call"))]
}

test "a later turn may not listen in the oldest one's slot" {
  expect plan_first_slot([beacon, Turn { ..call, listen: 1 }])[1] == :gives_way("beacon", slot(1))
}

test "a later turn has to be over by the time that the oldest one's slot is given out" {
  (length, verdict) =
    each((13_499ms, Verdict.chosen), (13_500ms, Verdict.gives_way("beacon", slot(1))))
  expect plan_first_slot([beacon, Turn { ..call, length }])[1] == verdict
}

test "while the oldest turn waits for cooling, only a turn that won't delay it is sent" {
  strong = Turn { name: "strong", length: 9s, watts: 125 }
  expect plan_first_slot([strong, Turn { ..call, watts: 25 }, call], joules: 3000)
    == [:blocked(:too_hot(3_000_000)), :gives_way("strong", slot(3)), :chosen]
}

type Few = Int where 0 <= it <= 2
type Seconds = Int where 1 <= it <= 29
type Power = Int where 0 <= it <= 5

data Arrival { slots_later: Few, seconds: Seconds, power: Power, slots: Parity, listen: Few }

fn Arrival.turn(self) -> Turn {
  watts = [125, 100, 60, 26, 25, 5][@power]
  Turn { name: "any", length: 1s * @seconds, watts, slots: @slots, listen: @listen }
}

// Returns each turn with the number of the slot that it was sent in.
fn send_all(arrivals: [Arrival]) -> List<(Int, Turn)> {
  var transmitter = Transmitter(grid, model, 0s), waiting = List<Turn>(), sent = List<(Int, Turn)>()
  var arrived = 0, last_arrival = 0, oldest_has_waited = 0, number = 0
  while sent.size < arrivals.size {
    while arrivals.get(arrived) is some(next) and last_arrival + next.slots_later <= number {
      waiting.push(next.turn())
      arrived += 1
      last_arrival = number
    }

    if transmitter.booking is some(booked) {
      end = booked.slot.start + booked.turn.airtime(grid)
      if end <= slot(number).start - lead { transmitter.release(end) }
    }

    chosen = plan(edit transmitter, waiting, slot(number)).find(:chosen)
    oldest_has_waited = if waiting.is_empty() or chosen == 0 { 0 } else { oldest_has_waited + 1 }
    expect oldest_has_waited <= 11  // Two slots of sending, eight of cooling and one for parity.
    if chosen is some(position) { sent.push((number, waiting.remove(position))) }
    number += 1
  }

  sent
}

test "every turn is sent, and a replay second by second breaks no rule" (arrivals: List<Arrival>) {
  var watts_by_second = Map<Int, Int>(), listening = Set<Int>(), last_second = 0
  for (number, turn) in send_all(arrivals) {
    expect turn.slots != (if number % 2 == 0 { :odd } else { :even })
    last_second = number * 15 + turn.length.seconds()
    for second in number * 15..=last_second {
      expect not watts_by_second.has(second)
      watts_by_second[second] = turn.watts
    }

    for later in 1..=turn.listen { listening.add(last_second / 15 + later) }
  }

  var joules = 0
  for second in 0..=last_second {
    if listening.has(second / 15) { expect not watts_by_second.has(second) }
    joules = max(joules + (watts_by_second.get(second) else 0) - 25, 0)
    expect joules <= 3000
  }
}
