#!/usr/bin/env python3
"""If the stop command keeps the daemon from starting, the log says why."""
from pathlib import Path

from station import Client, is_ready, launch, side_by_side, start, wait_until, write_program

LEFT_RUNNING = "a process that it left running still holds its output"

# Each way for a stop command to fail, with what the log should blame.
FAILURES = [
    ("echo no port >&2; exit 3", 'exit code 3: "no port"'),
    ("kill -KILL $$", "exit code 137"),
    ("sleep 8", "it timed out"),
    ("sleep 8 & wait", "it timed out"),
    ("sleep 8 & exit 3", "it exited with code 3"),
    ("sleep 8 >/dev/null &", LEFT_RUNNING),
    ("sleep 8 2>/dev/null &", LEFT_RUNNING),
    ("setsid sleep 8 &", LEFT_RUNNING),
    ("sleep 8 &", LEFT_RUNNING),
]


def expect_blame(failure):
    line, cause = failure
    write_program("stop", f"#!/bin/sh\n{line}\n")
    log = Path("daemon.log")
    daemon = launch(log=log.open("w"))
    try:
        wait_until(lambda: log.read_text().endswith("\n"))
        assert cause in log.read_text(), (line, log.read_text())
        assert not is_ready(), line
    finally:
        daemon.kill()


if __name__ == "__main__":
    side_by_side(expect_blame, FAILURES)

    write_program("stop", "#!/bin/sh\nsleep 8 >/dev/null 2>&1 &\n")
    start()
    Client(name="beacon", seconds=0.2, watts=5).expect("finished")
