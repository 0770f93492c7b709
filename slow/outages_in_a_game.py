#!/usr/bin/env python3
"""Plays a game at the usual beat, in which one player's network drops and another's falters.

It takes about six minutes. After `stet build`:
    PROGRAM=tmp/main PORT=9000 PYTHONPATH=test slow/outages_in_a_game.py
"""
import time

from clients import Client, server

with server():
    ann, bo, zed = (Client(name, "attic") for name in ("ann", "bo", "zed"))
    ann.type("start")
    bo.read_until("fly TURNS")
    since = time.monotonic()
    bo.lose_packets()
    for player in (ann, zed):
        player.read_until("Bo has gone home.\n")
        assert 30 <= time.monotonic() - since <= 60

    bo = Client("bo", "attic")
    assert bo.prompt.endswith("Listen at the door until there's a seat for you.\n")
    for player in (bo, zed):
        player.read_until("Bo is in charge of ", seconds=300)
    zed.read_until("fly TURNS (up to 10)\n")

    zed.lose_packets()
    bo.read_until("> Type: call NAME")
    bo.type("call zed")
    time.sleep(3)  # The window took the other seven.
    zed.recover()
    missed = zed.read_until("--- Turn 2 ").splitlines()
    missed = [line for line in missed if not line.startswith("Empty seats")]
    assert missed[0].startswith(("Whoosh", "Not a sound"))
    assert missed[1:4] == [
        'The substitute calls: "Zed?"',
        "> That's YOU. Quick, type: here",
        "Silence. But Zed is seated after all.",
    ]

    time.sleep(60)
    zed.type("pause")
    zed.read_until("You'll get your pause")
    ann.type("who")
    assert "gone home" not in ann.read_until("In the room: Ann, Zed and Bo.\n")
