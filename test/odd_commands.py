#!/usr/bin/env python3
"""A stop command may read its stdin, and a transmit command that's killed fails its turn."""
import time
from pathlib import Path

from station import (
    SLOT,
    STOP,
    TRANSMIT,
    Client,
    commands,
    run_client,
    start,
    with_first_lines,
    write_program,
)

# Its stdin is the lock file, which reads as empty.
write_program("stop", with_first_lines("cat >> input 2>&1; echo $? >> codes", STOP))
start()
Client(name="beacon", seconds=0.2, watts=5).expect("finished")
assert Path("input").read_text() == "" and Path("codes").read_text().split() == ["0", "0"]

# The killed command is followed by one stop, and isn't run again.
Path("air.log").write_text("")
write_program("transmit", TRANSMIT.replace('sleep "$TX_SECONDS"', "sleep 0.5; kill -KILL $$"))
told = run_client("send --name beacon --seconds 3 --watts 5")
assert told.returncode == 1, told
assert told.stdout.endswith("failed: the transmit command was killed by signal 9\n"), told
time.sleep(2 * SLOT)
assert commands() == "on off", commands()
