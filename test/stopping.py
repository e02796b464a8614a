#!/usr/bin/env python3
"""However a turn ends, its processes are gone and the transmitter is stopped."""
import os
import signal
import time
from pathlib import Path

from station import (
    Client,
    commands,
    crash,
    crash_with_watcher,
    is_ready,
    is_running,
    launch,
    start,
    wait_until,
)


def start_hanging_turn(seconds):
    """Returns the client, and the ids of the command's watcher and processes."""
    pids = Path("pids")
    pids.unlink(missing_ok=True)
    client = Client(name="stuck", seconds=seconds, watts=5, message="hang")
    client.expect("started")
    wait_until(pids.exists)
    return client, [int(pid) for pid in pids.read_text().split()]


# A command overruns, and Ctrl-Z doesn't keep the daemon from cutting it off.
daemon = start()
client, pids = start_hanging_turn(1)
daemon.send_signal(signal.SIGTSTP)
assert "overran" in client.expect("failed")["explanation"]
assert not any(map(is_running, pids))
assert commands() == "off on off", commands()

# The daemon crashes during a turn.
client, pids = start_hanging_turn(30)
crash(daemon)
wait_until(lambda: not any(map(is_running, pids)))
daemon = start()
assert commands() == "off on off on off", commands()

# The command's watcher dies in the crash too, so a process is left. The new daemon waits for it.
Path("air.log").unlink()
client, (watcher, command, leftover) = start_hanging_turn(30)
crash_with_watcher(daemon, watcher)
daemon = launch()
wait_until(lambda: commands() == "on off")
time.sleep(0.5)
assert not is_ready()
os.kill(leftover, signal.SIGKILL)
wait_until(is_ready)
assert commands() == "on off off", commands()

# It's told to exit during a turn.
Path("air.log").unlink()
client, pids = start_hanging_turn(30)
daemon.terminate()
client.expect("failed")
assert daemon.wait(15) == 0
assert not any(map(is_running, pids))
assert commands() == "on off", commands()
