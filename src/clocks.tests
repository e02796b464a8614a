import unix { FakeProcess }

test "time that the machine spent asleep counts toward its uptime" {
  awake = with Process = FakeProcess {} { now().uptime }
  with Process = FakeProcess { time_asleep: 1h } { expect now().uptime == awake + 1h }
}
