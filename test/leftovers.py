#!/usr/bin/env python3
"""A process that outlives its transmit command keeps the transmitter, and a stop follows its end.

The process that watches the command kills any others, so it takes the watcher's death to leave one.
"""
import os
import signal
import time
from pathlib import Path

from station import (
    Client,
    commands,
    crash_with_watcher,
    is_ready,
    launch,
    start,
    status,
    wait_until,
)

SENDER = """
echo $WATCHER $$ > pids.new && mv pids.new pids
exec sleep 20
"""

# Ordinary ways to start the program that does the sending. Each passes on different descriptors.
LINES = [
    "sh sender",
    "sh sender > /dev/null 2>&1 3> port 4> port & wait",
    """exec python3 -c 'import subprocess; subprocess.run(["sh", "sender"])'""",
]


def start_turn(line):
    """Returns the client, and the ids of the watcher and of the sender that the line starts."""
    Path("air.log").write_text("")
    Path("sender").write_text(SENDER)
    Path("transmit").write_text(f"#!/bin/sh\nexport WATCHER=$PPID\n{line}\nexit\n")
    pids = Path("pids")
    pids.unlink(missing_ok=True)
    client = Client(name="long", seconds=30, watts=5)
    wait_until(pids.exists)
    return client, *map(int, pids.read_text().split())


def expect_wait_for(sender, is_free, line):
    wait_until(lambda: commands() != "")
    time.sleep(0.5)
    was_free = is_free()
    os.kill(sender, signal.SIGKILL)
    assert not was_free, line
    wait_until(is_free)
    assert commands() == "off off", (line, commands())


def is_idle():
    return "sending" not in status()


daemon = start()
for line in LINES:
    client, watcher, sender = start_turn(line)
    os.kill(watcher, signal.SIGKILL)
    expect_wait_for(sender, is_idle, line)
    client.expect("failed")

# The daemon dies along with the watcher.
for line in LINES:
    client, watcher, sender = start_turn(line)
    crash_with_watcher(daemon, watcher)
    daemon = launch()
    expect_wait_for(sender, is_ready, line)
