#!/usr/bin/env python3
"""A daemon that loses its folder during a turn cuts it off, stops the transmitter and exits."""
import itertools
import subprocess
import time
from pathlib import Path

from station import Client, commands, is_ready, launch, side_by_side, start, wait_until

LOSSES = [
    "rm station/daemon.lock",
    "rm station/transmit.lock",
    "rm station/stop.lock",
    "mv station moved",
    "rm -r station",
]


def lose_folder(case):
    loss, has_successor = case
    log = Path("daemon.log")
    daemons = [start(log=log.open("w"))]
    try:
        client = Client(name="long", seconds=5, watts=5)
        client.expect("started")
        time.sleep(1)
        subprocess.run(loss, shell=True, check=True)
        if has_successor:
            daemons.append(launch())

        client.expect("failed")
        assert daemons[0].wait(15) == 1, case
        assert "was removed or replaced" in log.read_text(), case
        if has_successor:
            # It's turned away if the first one still had daemon.lock.
            wait_until(lambda: is_ready() or daemons[1].poll() is not None)
            if loss.endswith(("transmit.lock", "stop.lock")) and daemons[1].poll() == 1:
                daemons.append(start())
            Client(name="next", seconds=0.1, watts=5).expect("finished")
        else:
            assert commands() == "off on off", (case, commands())
    finally:
        for daemon in daemons:
            daemon.kill()


if __name__ == "__main__":
    side_by_side(lose_folder, list(itertools.product(LOSSES, [False, True])))
