#!/usr/bin/env python3
"""If the stop command keeps the daemon from starting, the log says why."""
from pathlib import Path

from station import Client, is_listening, launch, start, wait_until

LEFT_RUNNING = "a process that it left running still holds its output"


def write_stop(line):
    Path("stop").write_text(f"#!/bin/sh\n{line}\n")
    Path("stop").chmod(0o755)


def expect_blame(line, cause):
    write_stop(line)
    log = Path("daemon.log")
    daemon = launch(log=log.open("w"))
    try:
        wait_until(lambda: log.read_text().endswith("\n"))
        assert cause in log.read_text(), (line, log.read_text())
        assert not is_listening(), line
    finally:
        daemon.kill()
        daemon.wait()


expect_blame("sleep 8 &", LEFT_RUNNING)

write_stop("sleep 8 >/dev/null 2>&1 &")
start()
Client(name="beacon", seconds=0.2, watts=5).expect("finished")
