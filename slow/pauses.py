#!/usr/bin/env python3
"""A daemon that's paused over and over for a minute keeps its held slot and its reservation."""
import os
import random
import signal
import subprocess
import sys
import tempfile
import time
from pathlib import Path

sys.path.append(str(Path(__file__).resolve().parent.parent / "test"))
from station import Client, side_by_side, start, unix_time

OVER = dict(name="contact", seconds=0.1, watts=5)


def hold():
    over = Client(**OVER, listen=61, hold=True)
    first = unix_time(over.expect("started")["slot"])
    assert unix_time(over.expect("finished")["held_slot"]) == first + 62
    return first + 62


def listen():
    listener = Client("listen", name="contact", count=61)
    return unix_time(listener.expect("listening")["listening_until"])


def expect_slot_kept(reserve):
    daemon = start(slot=1, log=subprocess.DEVNULL)
    try:
        due = reserve()
        waiting = Client(**OVER)
        while time.time() < due - 4:
            daemon.send_signal(signal.SIGSTOP)
            time.sleep(0.02)
            daemon.send_signal(signal.SIGCONT)
            until = time.perf_counter() + random.uniform(0, 100e-6)
            while time.perf_counter() < until:
                pass

        late = unix_time(waiting.expect("started")["slot"]) - due
        assert late == 0, (reserve.__name__, late)
    finally:
        daemon.kill()


if __name__ == "__main__":
    with tempfile.TemporaryDirectory() as folder:
        os.chdir(folder)
        side_by_side(expect_slot_kept, [hold, listen] * 8)
