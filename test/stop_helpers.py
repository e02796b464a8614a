#!/usr/bin/env python3
"""No turn starts while a helper of a stop that didn't succeed is still at work."""
import os
import signal
import time
from pathlib import Path

from station import (
    STOP,
    Client,
    air,
    commands,
    crash,
    is_running,
    side_by_side,
    start,
    wait_until,
    with_first_lines,
    write_program,
)

HELPER = """
touch begun
sleep $1
echo "$(date +%s.%N) helper" >> air.log
"""


def outlive_try(case):
    """The stop after the first turn runs the line. Other stops are quick."""
    line, crashes = case
    Path("helper").write_text(HELPER)
    write_program("stop", with_first_lines(f"if rm slow 2>/dev/null; then\n{line}\nfi", STOP))
    log = Path("daemon.log")
    daemon = start(slot=1, log=log.open("w"))
    try:
        Path("slow").touch()
        first = Client(name="first", seconds=0.1, watts=5)
        wait_until(Path("begun").exists)
        for _ in range(crashes):
            crash(daemon)
            daemon = start(slot=1, log=log.open("w"))

        Client(name="second", seconds=5, watts=5).expect("finished")
        stops = "off " * max(crashes, 1)
        assert commands() == f"off on {stops}helper on off", (case, commands())
        assert "waiting for a helper" in log.read_text(), case

        # The first turn ended with the stop that succeeded, and not with the helper.
        if not crashes:
            keyed, stopped = (moment for moment, _ in air()[1:3])
            assert first.expect("finished").get("late_seconds", 0) < stopped - keyed, case
    finally:
        daemon.kill()


PYTHON = """python3 -c 'import subprocess; subprocess.Popen(["sh", "helper", "3"])'"""

# Ordinary ways to run a helper, which pass on different descriptors, with how often the daemon
# crashes meanwhile. With no crash, the try fails or runs out of time.
CASES = [
    ("timeout 20 sh helper 9", 0),
    ("timeout 20 sh helper 9 </dev/null >/dev/null 2>&1", 0),
    ("setsid sh helper 9 & exit 0", 0),
    ("sh helper 3 >/dev/null 2>&1 & exit 1", 0),
    (f"{PYTHON} >/dev/null 2>&1; exit 1", 0),
    ("sh helper 3", 1),
    ("sh helper 3", 2),
    ("sh helper 3 >/dev/null 2>&1", 1),
    ("echo unkey | setsid sh helper 3 >/dev/null 2>&1 3>port 4>port", 1),
    (f"{PYTHON}; exec sleep 4", 1),
]


def exit_before_helper():
    """The first stop fails and leaves a helper, which neither holds up an exit nor ends with it."""
    Path("helper").write_text(HELPER)
    Path("slow").touch()
    line = "if rm slow 2>/dev/null; then sh helper 8 >/dev/null 2>&1 & exit 1; fi"
    write_program("stop", with_first_lines(line, STOP))
    daemon = start(slot=1)
    client = Client(name="beacon", seconds=0.1, watts=5)
    time.sleep(2)
    daemon.terminate()
    assert daemon.wait(1) == 0

    told = client.expect("postponed")
    if told["reason"] == "missed":  # It asked after a slot had been given out.
        told = client.expect("postponed")
    assert told["reason"] == "busy", told
    assert told["explanation"] == "a helper of an earlier stop command is still running", told
    client.expect("refused")
    assert commands() == "off", commands()
    wait_until(lambda: commands() == "off helper")


if __name__ == "__main__":
    side_by_side(outlive_try, CASES)
    exit_before_helper()

    # What a successful stop leaves behind holds nothing up, even after a crash.
    write_program("stop", with_first_lines("sleep 60 >/dev/null 2>&1 & echo $! >> sleepers", STOP))
    for _ in range(2):
        daemon = start(slot=1)
        client = Client(name="beacon", seconds=0.1, watts=5)
        client.expect("finished")
        assert set(client.reasons) <= {"missed"}, client.reasons
        crash(daemon)

    for sleeper in map(int, Path("sleepers").read_text().split()):
        assert is_running(sleeper)
        os.kill(sleeper, signal.SIGKILL)
