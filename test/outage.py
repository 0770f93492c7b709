#!/usr/bin/env python3
"""Checks that the built server gives up just those players who acknowledge nothing for 30 seconds.

Each kind of connection is tried at each kind of moment, in a room of its own and all at once. The
beat is short, since the limit mustn't depend on it.
"""
import time
from concurrent.futures import ThreadPoolExecutor

from clients import Client, server

# What Bo types, and what he has read when the trouble begins. He's in charge of the first lesson.
MOMENTS = {
    "lobby": ("who", "In the room"),
    "window": ("start", "--- Turn 1 "),
    "call": ("start", "call NAME"),
    "answer": ("start", "The substitute calls"),
    "pause": ("start\npause", "type: resume"),
    "break": ("set turns 6\nset pace fast\nstart", "type: ready"),
    "pupil": ("set turns 6\nset pace fast\nstart", "fly TURNS"),
}


class Room:
    def __init__(self, name, moment, receive_buffer):
        self.name = name
        self.bo = Client("bo", name, receive_buffer)
        self.ann, self.cy = Client("ann", name), Client("cy", name)
        line, marker = MOMENTS[moment]
        self.bo.type(line)
        self.bo.read_until(marker)

    def cut_bo_off(self):
        self.since = time.monotonic()
        self.bo.lose_packets()
        self.cy.type("quit")  # So there's text waiting for Bo, whatever the moment.

    def expect_bo_to_go(self):
        self.ann.read_until("Bo has gone home.\n", seconds=45)
        assert 30 <= time.monotonic() - self.since <= 45
        assert Client("bo", self.name).has_joined

    def expect_bo_to_be_there(self):
        self.bo.type("who")
        return self.bo.read_until("In the room: Bo")


def dead(room):
    room.cut_bo_off()
    room.expect_bo_to_go()


def swamped(room):
    """Late in the outage, there's more to send than the system will take, so a write is stuck."""
    room.cut_bo_off()
    time.sleep(25)
    room.bo.type("help\n" * 3000)
    room.expect_bo_to_go()


def patchy(room):
    room.cut_bo_off()
    time.sleep(10)
    room.bo.recover()
    time.sleep(36)
    assert "Cy has gone home.\n" in room.expect_bo_to_be_there()


def silent(room):
    time.sleep(46)
    room.expect_bo_to_be_there()


def slow(room):
    """There's text waiting all the time, and a little of it is acknowledged every few seconds."""
    room.bo.type("help\n" * 200)
    for _ in range(46):
        time.sleep(1)
        room.bo.socket.recv(2000)
    room.expect_bo_to_be_there()


def attempt(case):
    kind, moment = case
    try:
        kind(Room(kind.__name__ + moment, moment, receive_buffer=4096 if kind is slow else None))
    except (AssertionError, OSError) as error:
        return f"{kind.__name__}, {moment}: {error!r}"


cases = [(kind, moment) for kind in (dead, swamped, patchy, silent, slow) for moment in MOMENTS]
with server("--beat", "50ms"), ThreadPoolExecutor(len(cases)) as pool:
    failures = [failure for failure in pool.map(attempt, cases) if failure]
assert not failures, "\n" + "\n".join(failures)
