"""Starts the built server, and calls it. PROGRAM is the server, and PORT is a free port."""
import json
import os
import socket
import subprocess
import time
from concurrent.futures import ThreadPoolExecutor
from contextlib import contextmanager

from .audit import audit_answer

PROGRAM = os.environ["PROGRAM"]
PORT = int(os.environ["PORT"])

# Allows for a script's own threads, and for a machine that's busy with other tests.
SLACK_SECONDS = 0.25


@contextmanager
def running_server(**settings):
    command = [PROGRAM, "--listen", f"127.0.0.1:{PORT}"]
    with subprocess.Popen(command, stdout=subprocess.PIPE, env={**os.environ, **settings}) as server:
        try:
            assert server.stdout.readline().startswith(b"listening on")
            yield server
        finally:
            server.kill()


def connect():
    return socket.create_connection(("127.0.0.1", PORT), timeout=60)


class Exchange:
    """One call, on a connection of its own."""

    def __init__(self, call):
        self.call = call
        self.socket = connect()
        line = json.dumps(call).encode() + b"\n"
        self.sent_at = time.monotonic()
        self.socket.sendall(line)

    def finish(self):
        self.socket.shutdown(socket.SHUT_WR)  # A client that has no more to say is still answered.
        with self.socket, self.socket.makefile("rb") as stream:
            self.received = stream.read()
        self.seconds = time.monotonic() - self.sent_at
        return self

    def audit(self):
        """Checks the answer and that it came in time. Returns its plans and the reason that it ended."""
        assert self.seconds < self.call["deadline_ms"] / 1000 + SLACK_SECONDS, self.seconds
        return audit_answer(self.call, [json.loads(line) for line in self.received.splitlines()])


def exchange_all(calls, at_once):
    """Makes each call, that many at a time, and returns their finished exchanges."""
    with ThreadPoolExecutor(at_once) as pool:
        return list(pool.map(lambda call: Exchange(call).finish(), calls))
