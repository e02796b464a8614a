fn turn_with(fields: Str) -> Request { read_request(`{"request":"turn",` + fields + `}`) }

test "a turn needs only a name, a length and a power" {
  expect turn_with(`"name":"cq","seconds":12.64,"watts":50`)
    == :turn(Turn { name: "cq", length: 12_640ms, watts: 50 })
  expect read_request(`{"request":"status"}`) == :status
}

test "a turn with a missing, unknown or impossible field is rejected" {
  fields = each(
    `"name":"cq","seconds":1`,
    `"name":"cq","seconds":0,"watts":5`,
    `"name":"cq","seconds":1e30,"watts":5`,
    `"name":"cq","seconds":1,"watts":-5`,
    `"name":"c\nq","seconds":1,"watts":5`,
    `"name":"cq","seconds":1,"watts":5,"slots":"third"`,
    `"name":"cq","seconds":1,"watts":5,"listen":-1`,
    `"name":"cq","seconds":1,"watts":5,"lisen":1`,
    `"name":"cq","seconds":1,"watts":5,"hold":"yes"`,
    `"name":"cq","seconds":1,"watts":5,"message":"\u0000"`,
  )
  expect turn_with(fields) fails json.Error { .. }
}

test "a turn may reach each limit, and not pass it" {
  (field, most, too_much) = each<(Text, Text, Text)>(
    (`"name":"cq","watts":5,"seconds"`, "3600", "3600.001"),
    (`"name":"cq","seconds":1,"watts"`, "5000", "5001"),
    (`"name":"cq","seconds":1,"watts":5,"listen"`, "1000", "1001"),
    (`"name":"cq","seconds":1,"watts":5,"message"`, letters(4096), letters(4097)),
    (`"seconds":1,"watts":5,"name"`, letters(60), letters(61)),
  )
  expect turn_with("{field}:{most}") is :turn(_)
  expect turn_with("{field}:{too_much}") fails json.Error { .. }
}

fn letters(count: Size) -> Text { json.encode("x".repeat(count)) }

test "an event names its kind" {
  event = Event.started(Started { slot: Moment.epoch() })
  expect json.encode(event) == `{"event":"started","slot":"1970-01-01T00:00:00.000Z"}`
}
