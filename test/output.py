#!/usr/bin/env python3
"""A transmit command that prints before it keys is on time, even if nobody reads the log."""
import fcntl
import os
import time
from pathlib import Path

from station import TOLERANCE, TRANSMIT, Client, air, start

Path("transmit").write_text(TRANSMIT.replace("\n", "\necho keying >&2\n", 1))
Path("transmit").chmod(0o755)

reader, log = os.pipe()
os.write(log, b"x" * fcntl.fcntl(log, fcntl.F_GETPIPE_SZ))
start(log=log)
client = Client(name="beacon", seconds=3, watts=5)
client.expect("started")
time.sleep(1)
os.read(reader, 1 << 20)
time.sleep(0.5)

keyed, (_, _, _, _, slot_ms) = air()[1]
assert keyed - int(slot_ms) / 1000 <= TOLERANCE, (keyed, slot_ms)
