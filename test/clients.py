"""Real connections to the built server, for the scripts that lose packets.

A scene can't stand in for those, since its network acknowledges even what it loses. They're in
Python because Stet can't put a filter on a socket.
"""
import contextlib
import ctypes
import os
import socket
import struct
import subprocess
import sys
import time

SO_ATTACH_FILTER, SO_DETACH_FILTER = 26, 27
DROP_EVERY_PACKET = struct.pack("HBBI", 0x06, 0, 0, 0)  # classic BPF for `return 0`


@contextlib.contextmanager
def server(*flags):
    if sys.platform != "linux":
        with open(os.environ["SKIP_FILE"], "w") as reason:
            reason.write("losing packets takes Linux's socket filters")
        sys.exit(0)

    command = [os.environ["PROGRAM"], "--listen", f"127.0.0.1:{os.environ['PORT']}", *flags]
    with subprocess.Popen(command, stdout=subprocess.PIPE) as process:
        try:
            assert process.stdout.readline(), "the server didn't start"
            yield
        finally:
            process.terminate()


class Client:
    def __init__(self, name, room, receive_buffer=None):
        self.label = f"{name} {room}"
        self.unread = b""
        self.socket = socket.socket()
        if receive_buffer:
            self.socket.setsockopt(socket.SOL_SOCKET, socket.SO_RCVBUF, receive_buffer)
        self.socket.connect(("127.0.0.1", int(os.environ["PORT"])))
        self.read_until("as in: ann attic\n")
        self.type(self.label)
        self.has_joined = self.read_until("\n").startswith("Hello")
        if self.has_joined:
            self.read_until("At any time: who, help, quit\n\n")
            self.prompt = self.read_until("\n")

    def type(self, line):
        self.socket.sendall(f"{line}\n".encode())

    def read_until(self, marker, seconds=60):
        """Returns all that has arrived since the last read, up to the end of `marker`."""
        deadline = time.monotonic() + seconds
        while marker.encode() not in self.unread:
            assert time.monotonic() < deadline, f"{self.label} wasn't sent {marker!r}"
            self.socket.settimeout(seconds)
            chunk = self.socket.recv(65536)
            assert chunk, f"{self.label} was disconnected"
            self.unread += chunk

        before, found, self.unread = self.unread.partition(marker.encode())
        return (before + found).decode()

    def lose_packets(self):
        program = ctypes.create_string_buffer(DROP_EVERY_PACKET)
        option = struct.pack("HP", 1, ctypes.addressof(program))
        self.socket.setsockopt(socket.SOL_SOCKET, SO_ATTACH_FILTER, option)

    def recover(self):
        self.socket.setsockopt(socket.SOL_SOCKET, SO_DETACH_FILTER, 0)
