#!/usr/bin/env python3
"""A process that outlives its transmit command keeps the transmitter, and a stop follows its end.

The process that watches the command kills any others, so it takes the watcher's death to leave one.
"""
import os
import signal
import time
from pathlib import Path

from station import Client, commands, start, wait_until

SENDER = """
echo $WATCHER $$ > pids.new && mv pids.new pids
exec sleep 20
"""


def start_turn(line):
    """Returns the client, and the ids of the watcher and of the sender that the line starts."""
    Path("air.log").write_text("")
    Path("sender").write_text(SENDER)
    Path("transmit").write_text(f"#!/bin/sh\nexport WATCHER=$PPID\n{line}\nexit\n")
    pids = Path("pids")
    pids.unlink(missing_ok=True)
    client = Client(name="long", seconds=30, watts=5)
    wait_until(pids.exists)
    return client, *map(int, pids.read_text().split())


start()
client, watcher, sender = start_turn("sh sender")
os.kill(watcher, signal.SIGKILL)
wait_until(lambda: commands() == "off")
time.sleep(0.5)
assert "sending" in Client("status").expect("status")
os.kill(sender, signal.SIGKILL)
client.expect("failed")
assert commands() == "off off", commands()
