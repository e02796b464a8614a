#!/usr/bin/env python3
"""A crowd of listeners on the real disk, beside a full queue, and then the largest count and a kill."""
import subprocess
import time

from station import SLOT, Client, air, commands, fill_queue, run_client, start, status, unix_time

daemon = start(log=subprocess.DEVNULL)
time.sleep(SLOT - time.time() % SLOT + 0.1)
first = Client("listen", name="contact", count=3)
ends = [unix_time(first.expect("listening")["listening_until"])]
turns = fill_queue()

listeners = [Client("listen", name=f"{number:060}", count=1 + number % 3) for number in range(49)]
for listener in listeners:
    ends.append(unix_time(listener.expect("listening")["listening_until"]))
    assert listener.lines.read() == ""

turns[0].expect("finished")
assert set(turns[0].reasons) - {"missed"} == {"listening"}, turns[0].reasons
assert commands().startswith("off on") and max(ends) <= air()[1][0] < max(ends) + SLOT

asked = time.time()
told = run_client("listen --name contact --count 1000")
daemon.kill()
assert told.returncode == 0, told
end = unix_time(told.stdout.split()[-1])
assert asked < end - 1000 * SLOT <= time.time() + SLOT

daemon.wait()
start(log=subprocess.DEVNULL)
shown = status()
assert shown["listening_for"] == "contact" and unix_time(shown["listening_until"]) == end, shown
