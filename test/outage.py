#!/usr/bin/env python3
"""Checks that the built server gives up a connection that has gone dead."""
import time

from clients import Client, server

with server("--beat", "50ms"):
    ann, bo = Client("ann", "attic"), Client("bo", "attic")
    ann.type("start")
    bo.read_until("--- Turn 1 ")
    since = time.monotonic()
    bo.lose_packets()
    ann.read_until("Bo has gone home.\n", seconds=45)
    assert time.monotonic() - since >= 30
    assert Client("bo", "attic").has_joined
