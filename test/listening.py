#!/usr/bin/env python3
"""A crowd of listeners on the real disk, beside a full queue, and then the largest count and a kill."""
import os
import subprocess
import time
from datetime import datetime

from station import SLOT, Client, air, commands, start


def until(event):
    return datetime.fromisoformat(event["listening_until"].replace("Z", "+00:00")).timestamp()


daemon = start(log=subprocess.DEVNULL)
time.sleep(SLOT - time.time() % SLOT + 0.1)
ends = [until(Client("listen", name="contact", count=3).expect("listening"))]

turns = []
for number in range(200):
    turns.append(Client(name=f"{number:060}", seconds=0.2, watts=5, message="\x01" * 4096))
    turns[-1].expect("queued")

listeners = [Client("listen", name=f"{number:060}", count=1 + number % 3) for number in range(49)]
for listener in listeners:
    ends.append(until(listener.expect("listening")))
    assert listener.lines.read() == ""

turns[0].expect("finished")
assert set(turns[0].reasons) - {"missed"} == {"listening"}, turns[0].reasons
assert commands().startswith("off on") and max(ends) <= air()[1][0] < max(ends) + SLOT

asked = time.time()
command = "-d station listen --name contact --count 1000"
told = subprocess.run([os.environ["PROGRAM"], *command.split()], capture_output=True, text=True)
daemon.kill()
assert told.returncode == 0, told
end = until({"listening_until": told.stdout.split()[-1]})
assert asked < end - 1000 * SLOT <= time.time() + SLOT

daemon.wait()
start(log=subprocess.DEVNULL)
status = Client("status").expect("status")
assert status["listening_for"] == "contact" and until(status) == end, status
