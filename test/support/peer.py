"""Starts the built program, and talks to it as a device would."""
import json
import os
import socket
import subprocess
import time
from collections import namedtuple

PORT = int(os.environ["PORT"])

Candidate = namedtuple("Candidate", "spelling score personal office pinned", defaults=[False])
Pulled = namedtuple("Pulled", "habits withdrawn preferences cursor")


def token_of(device):
    return f"the-secret-token-of-{device}"


class Peer:
    """Runs the program for the length of a `with` block."""

    def __init__(self, devices, *flags, **settings):
        self.command = [os.environ["PROGRAM"], "--listen", f"127.0.0.1:{PORT}", *flags]
        self.env = {
            **os.environ,
            "TOKENS": ",".join(f"{device}:{token_of(device)}" for device in devices),
            "RECEIPT_KEY": "a-key-for-signing-receipts",
            **settings,
        }

    def exit_code(self):
        """For settings that the program should refuse."""
        return subprocess.run(self.command, env=self.env, timeout=30).returncode

    def __enter__(self):
        self.process = subprocess.Popen(self.command, env=self.env, stdout=subprocess.PIPE)
        assert self.process.stdout.readline().startswith(b"listening"), "the peer didn't start"
        return self

    def __exit__(self, *_):
        self.process.kill()
        self.process.wait()


class Device:
    def __init__(self, name, tls=None):
        connection = socket.create_connection(("127.0.0.1", PORT), timeout=60)
        if tls:
            connection = tls.wrap_socket(connection, server_hostname="localhost")
        self.stream = connection.makefile("rwb")
        assert self.ask(type="hello", token=token_of(name))["type"] == "welcome"

    def ask(self, **request):
        self.stream.write(json.dumps(request).encode() + b"\n")
        self.stream.flush()
        return json.loads(self.stream.readline())

    def time(self, count, **request):
        """Pipelines a request `count` times. Returns the seconds taken, and the one reply."""
        batch = (json.dumps(request).encode() + b"\n") * count
        started = time.perf_counter()
        self.stream.write(batch)
        self.stream.flush()
        replies = [self.stream.readline() for _ in range(count)]
        seconds = time.perf_counter() - started
        [reply] = set(replies)
        return seconds, json.loads(reply)

    def push(self, changes):
        """Returns "saved", or the error's code."""
        reply = self.ask(type="push", changes=changes)
        return reply.get("code", reply["type"])

    def pull_all(self, cursor=None, **fields):
        """Catches up. Returns all that the pages had, and the last one's cursor."""
        habits, withdrawn, preferences = [], [], []
        while True:
            page = self.ask(type="pull", after=cursor, **fields)
            habits += page["habits"]
            withdrawn += page["withdrawn"]
            preferences += page["preferences"]
            cursor = page["cursor"]
            if not page["more"]:
                return Pulled(habits, withdrawn, preferences, cursor)

    def rank(self, reading):
        candidates = self.ask(type="rank", reading=reading)["candidates"]
        return [Candidate(**candidate) for candidate in candidates]


def spellings_of(candidates):
    return [candidate.spelling for candidate in candidates]


def use(reading, spelling, count):
    return {"type": "use", "reading": reading, "spelling": spelling, "count": count}


def forget(habit):
    """Cancels the uses of a pulled habit that has one tally."""
    [tally] = habit["tallies"]
    return {
        "type": "forget",
        **{field: habit[field] for field in ["reading", "spelling", "typist"]},
        "device": tally["device"],
        "count": tally["uses"],
        "receipt": tally["receipt"],
    }


def private(reading, spelling):
    return {"type": "private", "reading": reading, "spelling": spelling}


def prefer(reading, spelling, choice, turn=1):
    word = {"reading": reading, "spelling": spelling}
    return {"type": "prefer", **word, "choice": choice, "turn": turn}
