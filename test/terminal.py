#!/usr/bin/env python3
"""The daemon runs in a terminal, whose signals go to all of its foreground processes."""
import fcntl
import os
import termios
from pathlib import Path

from station import STOP, Client, commands, start, wait_until, with_first_lines, write_program

CTRL_C, CTRL_BACKSLASH, CTRL_Z = b"\x03", b"\x1c", b"\x1a"

# It's slow enough to be interrupted.
write_program("stop", with_first_lines("echo begun >> stops\nsleep 0.5", STOP))


def start_turn_in_terminal():
    """Returns the daemon, its client and the terminal's keyboard, once the turn is on the air."""
    Path("air.log").write_text("")
    Path("stops").write_text("")
    keyboard, terminal = os.openpty()
    daemon = start(
        log=terminal,
        stdin=terminal,
        stdout=terminal,
        start_new_session=True,
        preexec_fn=lambda: fcntl.ioctl(0, termios.TIOCSCTTY, 0),
    )
    os.close(terminal)
    client = Client(name="long", seconds=30, watts=5)
    wait_until(lambda: commands() == "off on")
    return daemon, client, keyboard


def expect_clean_exit(daemon, client):
    client.expect("failed")
    assert daemon.wait(15) == 0, daemon.returncode
    assert commands() == "off on off", commands()
    assert Path("stops").read_text().count("begun") == 2


# The terminal is closed, so the log can't be written either.
daemon, client, keyboard = start_turn_in_terminal()
os.close(keyboard)
expect_clean_exit(daemon, client)

# An impatient operator goes on pressing keys while the stop command runs.
for key in (CTRL_C, CTRL_BACKSLASH):
    daemon, client, keyboard = start_turn_in_terminal()
    os.write(keyboard, key)
    wait_until(lambda: Path("stops").read_text().count("begun") == 2)
    os.write(keyboard, key + CTRL_Z)
    expect_clean_exit(daemon, client)
