#!/usr/bin/env python3
"""Commands that print before they act are on time, whatever has become of the daemon's output."""
import fcntl
import os
import termios
from pathlib import Path

from station import (
    STOP,
    TOLERANCE,
    TRANSMIT,
    Client,
    air,
    commands,
    crash,
    launch,
    start,
    with_first_lines,
    write_program,
)

# This is more than a pipe holds, on each stream.
for name, script in [("transmit", TRANSMIT + "printf 'all sent'\n"), ("stop", STOP)]:
    chatter = "yes QQQQQQQQQQ | head -n 7000"
    write_program(name, with_first_lines(f"{chatter}\n{chatter} >&2", script))


def full_pipe():
    _, writer = os.pipe()
    os.write(writer, b"x" * fcntl.fcntl(writer, fcntl.F_GETPIPE_SZ))
    return writer


def closed_pipe():
    reader, writer = os.pipe()
    os.close(reader)
    return writer


def paused_terminal():
    _, terminal = os.openpty()
    termios.tcflow(terminal, termios.TCOOFF)
    return terminal


def file():
    return open("daemon.log", "w")


for open_output in [full_pipe, closed_pipe, paused_terminal, file]:
    Path("air.log").write_text("")
    output = open_output()
    daemon = start(log=output, stdout=output)
    Client(name="beacon", seconds=0.2, watts=5).expect("finished")
    assert commands() == "off on off", (open_output, commands())
    keyed, (_, _, _, _, slot_ms) = air()[1]
    assert keyed - int(slot_ms) / 1000 <= TOLERANCE, (open_output, keyed, slot_ms)
    crash(daemon)

log = Path("daemon.log").read_text()
assert log.count("Q") == 140_000 and "all sent" in log

# Nor does the output keep a daemon that has given up from exiting.
Path("station/state.json").write_text("damaged")
for open_output in [full_pipe, closed_pipe, paused_terminal, file]:
    assert launch(log=open_output()).wait(15) == 1, open_output

assert "is damaged" in Path("daemon.log").read_text()
