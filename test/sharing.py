#!/usr/bin/env python3
"""Three programs share the transmitter, on the real clock."""
from station import SLOT, TOLERANCE, Client, air, commands, start

start("--heat-limit", "300", "--cooling", "20")
turns = [
    dict(name="contact", seconds=0.5, watts=219, slots="even", listen=1, message="CQ $(id) -x"),
    dict(name="message", seconds=0.5, watts=219),
    dict(name="beacon", seconds=0.5, watts=100, slots="odd"),
]
clients = []
for turn in turns:
    clients.append(Client(**turn))
    clients[-1].expect("started" if turn is turns[0] else "queued")
for client in clients:
    client.expect("finished")

assert commands() == "off on off on off on off", commands()
slots = {}
for time, (_, name, seconds, watts, slot_ms, *message) in air()[1::2]:
    turn = next(turn for turn in turns if turn["name"] == name)
    assert (float(seconds), int(watts)) == (turn["seconds"], turn["watts"])
    assert " ".join(message) == turn.get("message", "")
    assert int(slot_ms) % (SLOT * 1000) == 0
    assert 0 <= time - int(slot_ms) / 1000 <= TOLERANCE, (time, slot_ms)
    slots[name] = int(slot_ms) // (SLOT * 1000)

assert slots["contact"] % 2 == 0 and slots["beacon"] % 2 == 1, slots
assert slots["contact"] + 3 <= slots["message"] < slots["beacon"], slots
assert clients[1].reasons[:2] == ["listening", "heat"], clients[1].reasons
