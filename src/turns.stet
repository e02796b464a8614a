// What a program asks for.
import json { Json }
import time
import ./heat { Watts }
import ./slots { Grid, Parity }

pub type Name = Text
  where 1 <= it.size <= 60 and it.bytes.all(byte => is_allowed_in_name(byte)),
    "must be 1 to 60 letters, digits or any of - _ . /"

// The message reaches the transmit command in a variable, which can't hold a NUL.
pub type Message = Text
  where it.size <= 4096 and not it.bytes.has(0), "must be at most 4096 bytes, with no NUL"

pub type Length = time.Seconds where 1ms <= it <= 1h, "must be 1ms to 1h"
pub type SlotCount = Int where 0 <= it <= 1000

pub data Turn {
  name: Name,
  length: Length,
  watts: Watts,
  slots: Parity = :either,
  listen: SlotCount = 0,
  message: Message = "",
  hold: Bool = false,
}

pub Turn is Json { length as "seconds" }

fn is_allowed_in_name(byte: u8) -> Bool {
  byte.is_letter() or byte.is_digit() or byte is '-' | '_' | '.' | '/'
}

// How long the transmitter is expected to be keyed, at most.
pub fn Turn.airtime(self, grid: Grid) -> Duration { @length + grid.stop_allowance }
