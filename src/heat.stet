// The heating and cooling model. Each watt that's sent adds a joule of heat a second, and the
// transmitter sheds heat at a steady rate, whether or not it's sending.
must not panic

// These ranges are far beyond any amateur station's, and keep the arithmetic exact.
pub type Watts = Int where 1 <= it <= 5000
pub type Joules = Int where 1 <= it <= 1_000_000_000
pub type Millijoules = Int where 0 <= it <= 2_000_000_000_000

pub data Model { limit: Joules, cooling: Watts }

pub fn Model.limit_millijoules(self) -> Millijoules { @limit * 1000 }

// A transmitter that's stuck on levels off, so the estimate does too. Only a fault gets it there.
pub fn Model.ceiling(self) -> Millijoules { @limit * 2000 }

pub fn Model.after_resting(self, heat: Millijoules, time: Duration) -> Millijoules {
  require time >= 0s
  claim result == max(heat - @cooling * time.ms(), 0)

  heat - min(@cooling * time.ms(), heat)
}

pub fn Model.after_sending(self, heat: Millijoules, watts: Watts, time: Duration) -> Millijoules {
  min(@uncapped_after_sending(heat, watts, time), @ceiling())
}

pub fn Model.uncapped_after_sending(self, heat: Millijoules, watts: Watts, time: Duration) -> Int {
  max(heat + (watts - @cooling) * time.ms(), 0)
}

// The most heat that there could be after sending for any length of time.
pub fn Model.at_worst(self, heat: Millijoules, watts: Watts) -> Millijoules {
  if watts > @cooling { max(heat, @ceiling()) } else { heat }
}

// Whether a transmission that begins at this heat stays within the limit.
pub fn Model.allows(self, heat: Millijoules, watts: Watts, time: Duration) -> Bool {
  claim result == (max(heat, heat + watts * time.ms() - @cooling * time.ms()) <= @limit * 1000)

  max(heat, @after_sending(heat, watts, time)) <= @limit_millijoules()
}

// The transmitter isn't too hot at any point of an allowed transmission, however early it ends.
pub proof fn never_too_hot(
  model: Model,
  heat: Millijoules,
  watts: Watts,
  time: Duration,
  elapsed: Duration,
) {
  require model.allows(heat, watts, time), 0s <= elapsed <= time
  claim model.after_sending(heat, watts, elapsed) <= model.limit * 1000
}

// Returns the shortest rest after which a transmission is allowed, or none if it's too much even
// for a cold transmitter.
pub fn Model.rest_needed(self, heat: Millijoules, watts: Watts, time: Duration) -> Duration? {
  room = @limit_millijoules() - @after_sending(0, watts, time)
  if room < 0 { return none }
  Duration.from_ms(max(heat - room, 0).ceil_div(@cooling))
}

// Rounds up, so that heat which is over the limit never looks as if it were within it.
pub fn whole_joules(millijoules: Int) -> Int { millijoules.ceil_div(1000) }
