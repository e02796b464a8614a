#!/usr/bin/env python3
"""A new folder is private to its user, and neither command can gain privileges."""
from pathlib import Path

from station import Client, start

start(umask=0)
assert Path("station").stat().st_mode & 0o777 == 0o700

Client(name="beacon", seconds=0.1, watts=5).expect("finished")
for command in ["transmit", "stop"]:
    assert Path(f"{command}.privileges").read_text().split() == ["NoNewPrivs:", "1"], command
