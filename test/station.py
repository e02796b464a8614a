"""What the scripts share: the built daemon, with commands that log to air.log, and its clients."""
import atexit
import json
import os
import signal
import socket
import subprocess
import tempfile
import time
from concurrent.futures import ProcessPoolExecutor
from datetime import datetime
from pathlib import Path

SLOT = 2
TOLERANCE = 0.5

# With the message "hang", it ignores SIGTERM and leaves a process in another session.
TRANSMIT = """#!/bin/sh
echo "$(date +%s.%N) on $TX_NAME $TX_SECONDS $TX_WATTS $TX_SLOT_MS $TX_MESSAGE" >> air.log
grep NoNewPrivs /proc/self/status > transmit.privileges
if [ "$TX_MESSAGE" = hang ]; then
  trap '' TERM
  setsid sleep 40 &
  echo $PPID $$ $! > pids.new && mv pids.new pids
  wait
fi
sleep "$TX_SECONDS"
"""
STOP = """#!/bin/sh
echo "$(date +%s.%N) off" >> air.log
grep NoNewPrivs /proc/self/status > stop.privileges
"""


def write_program(name, script):
    Path(name).write_text(script)
    Path(name).chmod(0o755)


def with_first_lines(lines, script):
    """Returns the script with these lines added just after its #! line."""
    return script.replace("\n", f"\n{lines}\n", 1)


def unix_time(moment):
    """Reads a time that the daemon wrote, as seconds since 1970."""
    return datetime.fromisoformat(moment.replace("Z", "+00:00")).timestamp()


def wait_until(condition, seconds=15):
    deadline = time.monotonic() + seconds
    while not condition():
        assert time.monotonic() < deadline, "waited too long"
        time.sleep(0.01)


def launch(*options, slot=SLOT, log=None, **process):
    for name, script in [("transmit", TRANSMIT), ("stop", STOP)]:
        if not Path(name).exists():
            write_program(name, script)

    command = "-d station serve --transmit ./transmit --stop ./stop"
    timing = f"--slot {slot}s --tolerance {TOLERANCE}s"
    words = [os.environ["PROGRAM"], *command.split(), *timing.split(), *options]
    daemon = subprocess.Popen(words, stderr=log, **process)
    atexit.register(daemon.kill)
    return daemon


def start(*options, log=None, **process):
    daemon = launch(*options, log=log, **process)
    wait_until(is_ready)
    return daemon


def crash(daemon):
    daemon.kill()
    daemon.wait()


def crash_with_watcher(daemon, watcher):
    """Kills the transmit command's watcher too, before either can notice that the other is gone."""
    daemon.send_signal(signal.SIGSTOP)
    os.waitpid(daemon.pid, os.WUNTRACED)
    os.kill(watcher, signal.SIGKILL)
    crash(daemon)


def side_by_side(check, cases):
    """Checks each case in its own process and folder. The check has to kill its own daemon."""
    with ProcessPoolExecutor(8) as pool:
        folders = [tempfile.mkdtemp(dir=os.getcwd()) for _ in cases]
        list(pool.map(check_in, folders, [check] * len(cases), cases))


def check_in(folder, check, case):
    os.chdir(folder)
    check(case)


def is_ready():
    """Whether a daemon has opened its socket."""
    with socket.socket(socket.AF_UNIX) as probe:
        return probe.connect_ex("station/socket") == 0


def is_running(pid):
    try:
        return "zombie" not in Path(f"/proc/{pid}/status").read_text()
    except (FileNotFoundError, ProcessLookupError):
        return False


def air():
    """Returns the time and the words of each command so far."""
    lines = [line.split() for line in Path("air.log").read_text().splitlines()]
    return [(float(words[0]), words[1:]) for words in lines]


def commands():
    return " ".join(words[0] for _, words in air())


class Client:
    def __init__(self, request="turn", **fields):
        self.socket = socket.socket(socket.AF_UNIX)
        self.socket.connect("station/socket")
        self.socket.settimeout(30)
        self.socket.sendall(json.dumps({"request": request, **fields}).encode() + b"\n")
        self.lines = self.socket.makefile()
        self.reasons = []

    def expect(self, kind):
        """Returns the next event of this kind. The turn mustn't end in any other way first."""
        for line in self.lines:
            event = json.loads(line)
            if event["event"] == "postponed":
                self.reasons.append(event["reason"])
            if event["event"] == kind:
                return event
            assert event["event"] in ("queued", "postponed", "started"), event
        raise AssertionError(f"the daemon hung up before {kind}")


def run_client(command):
    words = [os.environ["PROGRAM"], "-d", "station", *command.split()]
    return subprocess.run(words, capture_output=True, text=True)


def status():
    return Client("status").expect("status")


def fill_queue(count=200, seconds=0.2):
    """Queues turns with the longest names and messages, in order, and returns their clients."""
    clients = []
    for number in range(count):
        client = Client(name=f"{number:060}", seconds=seconds, watts=5, message="\x01" * 4096)
        client.expect("queued")
        clients.append(client)
    return clients
