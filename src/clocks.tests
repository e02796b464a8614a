import unix { FakeProcess, SystemClock }

test "time that the machine spent asleep counts toward its uptime" {
  awake = with Process = FakeProcess {} { now().uptime }
  with Process = FakeProcess { time_asleep: 1h } { expect now().uptime == awake + 1h }
}

// A machine that started in 1970, and that takes the next pause before each reading of a clock.
shared type Stuttering { pauses: List<u8>, milliseconds: Int = 0 }

fn Stuttering.pause(edit self) -> Int {
  @milliseconds += Int(@pauses.pop() else 0)
  @milliseconds
}

Stuttering is Clock {
  fn now(edit self) -> Moment { Moment.from_ms(@pause()) }
  forward monotonic, monotonic_micros
}

Stuttering is Process {
  fn read_clock(edit self, _which: SystemClock) -> Int { @pause() * 1_000_000 }
  forward pid, user, group, identity, groups, is_alive, resource_limit, priority, host_name
  forward program_name, program_path, system, uname, cpu_count, cpus, resource_usage
}

test "no pauses, wherever they fall, look as if the clock had been set" (pauses: List<u8>) {
  with Clock, Process = Stuttering { pauses } {
    for _ in 0..=pauses.size { expect now().booted(Moment.epoch()) == Moment.epoch() }
  }
}
