#!/usr/bin/env python3
"""A contact keeps every second slot on the real clock, beside a full queue of the largest turns."""
import subprocess

from station import SLOT, Client, fill_queue, start, unix_time

OVER = dict(name="contact", seconds=0.2, watts=50, slots="even", listen=1, hold=True)

start("--hold-limit", "2", log=subprocess.DEVNULL)
over = Client(**OVER)
over.expect("queued")
others = fill_queue(199, seconds=3)

first = unix_time(over.expect("started")["slot"])
for held in (first + 2 * SLOT, first + 4 * SLOT):
    assert unix_time(over.expect("finished")["held_slot"]) == held
    assert over.lines.read() == ""  # Its place in the queue is free once the daemon hangs up.
    over = Client(**OVER)
    assert unix_time(over.expect("started")["slot"]) == held

assert over.expect("finished")["hold_refused"].startswith("0" * 60)
assert unix_time(others[0].expect("started")["slot"]) == first + 6 * SLOT
assert others[0].reasons[-5:] == ["listening", "held"] * 2 + ["listening"], others[0].reasons
