#!/usr/bin/env python3
"""Turns stay on time with a full queue of the largest requests, and a log that nobody reads."""
import subprocess
import time

from station import SLOT, fill_queue, start, status

daemon = start(log=subprocess.PIPE)

# Ask as a slot begins, since a turn that comes just before one is told that it has missed it.
time.sleep(SLOT - time.time() % SLOT)
clients = fill_queue()

for client in clients[:5]:
    client.expect("finished")
    assert set(client.reasons) <= {"busy"}, client.reasons

shown = status()
assert len(shown["waiting"]) + ("sending" in shown) == 195
daemon.terminate()
assert daemon.wait(15) == 0
clients[-1].expect("refused")
