#!/usr/bin/env python3
"""Turns stay on time with a full queue of the largest requests, and a log that nobody reads."""
import subprocess
import time

from station import SLOT, Client, start

daemon = start(log=subprocess.PIPE)

# Ask as a slot begins, since a turn that comes just before one is told that it has missed it.
time.sleep(SLOT - time.time() % SLOT)
clients = []
for number in range(200):
    clients.append(Client(name=f"{number:060}", seconds=0.2, watts=5, message="\x01" * 4096))
    clients[-1].expect("queued")

for client in clients[:5]:
    client.expect("finished")
    assert set(client.reasons) <= {"busy"}, client.reasons

status = Client("status").expect("status")
assert len(status["waiting"]) + ("sending" in status) == 195
daemon.terminate()
assert daemon.wait(15) == 0
clients[-1].expect("refused")
