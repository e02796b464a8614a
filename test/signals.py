#!/usr/bin/env python3
"""Each signal that would end a process ends the daemon with a stop, if it can be caught at all."""
import signal
import time

from station import Client, commands, side_by_side, start, status, wait_until

HARMLESS = "CHLD CONT URG WINCH TSTP PIPE XFSZ"

# README.md gives these as limits. The runtime can't catch them.
OUT_OF_REACH = "KILL STOP TTIN TTOU ABRT BUS FPE ILL SEGV STKFLT SYS TRAP"


def named(names):
    return {signal.Signals[f"SIG{name}"] for name in names.split()}


def interrupt_turn(number):
    daemon = start()
    try:
        client = Client(name="long", seconds=30, watts=5)
        client.expect("started")
        wait_until(lambda: commands() == "off on")
        for harmless in named(HARMLESS):
            daemon.send_signal(harmless)
        time.sleep(0.3)
        assert status()["sending"] == "long"

        daemon.send_signal(number)
        assert daemon.wait(15) == 0, (number, daemon.returncode)
        assert commands() == "off on off", (number, commands())
        client.expect("failed")
    finally:
        daemon.kill()


if __name__ == "__main__":
    fatal = signal.valid_signals() - named(HARMLESS) - named(OUT_OF_REACH)
    side_by_side(interrupt_turn, sorted(fatal))
