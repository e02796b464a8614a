#!/usr/bin/env python3
"""A contact keeps every second slot on the real clock, beside a full queue of the largest turns."""
import subprocess
from datetime import datetime

from station import SLOT, Client, start

OVER = dict(name="contact", seconds=0.2, watts=50, slots="even", listen=1, hold=True)


def number(slot):
    return datetime.fromisoformat(slot.replace("Z", "+00:00")).timestamp() / SLOT


start("--hold-limit", "2", log=subprocess.DEVNULL)
over = Client(**OVER)
over.expect("queued")

others = []
for count in range(199):
    others.append(Client(name=f"{count:060}", seconds=3, watts=5, message="\x01" * 4096))
    others[-1].expect("queued")

first = number(over.expect("started")["slot"])
for held in (first + 2, first + 4):
    assert number(over.expect("finished")["held_slot"]) == held
    assert over.lines.read() == ""  # Its place in the queue is free once the daemon hangs up.
    over = Client(**OVER)
    assert number(over.expect("started")["slot"]) == held

assert over.expect("finished")["hold_refused"].startswith("0" * 60)
assert number(others[0].expect("started")["slot"]) == first + 6
assert others[0].reasons[-5:] == ["listening", "held"] * 2 + ["listening"], others[0].reasons
