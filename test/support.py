"""What the scripts in this folder share. They get the programs in editor/ from here too."""

import contextlib
import heapq
import json
import math
import os
import pathlib
import random
import re
import socket
import struct
import subprocess
import sys
import tempfile
import threading
import time
import traceback
from collections import namedtuple
from concurrent.futures import ThreadPoolExecutor

EDITOR = pathlib.Path(__file__).resolve().parent.parent / "editor"
sys.path.insert(0, str(EDITOR))
import client
import draw

PROGRAM = os.environ["PROGRAM"]
ADDRESS = ("127.0.0.1", int(os.environ["PORT"]))
EXAMPLE_PINS = json.loads((EDITOR / "landmarks.json").read_text())

# The warnings are the lines that it wrote to standard error before it said that it's listening.
Server = namedtuple("Server", "address warnings")


def cases(arguments):
    """Has a test run once for each tuple of arguments."""

    def mark(test):
        test.cases = list(arguments)
        return test

    return mark


def run_tests(at_once=False):
    """Runs each of the script's functions whose name begins with test_, and reports all that fail.
    The names come from its text, so a test that's defined after this call is an error."""
    script = sys.modules["__main__"]
    names = re.findall(r"^def (test_\w+)", pathlib.Path(script.__file__).read_text(), re.MULTILINE)
    assert len(set(names)) == len(names), "two tests have the same name"
    tests = [getattr(script, name) for name in names]
    runs = [(test, case) for test in tests for case in getattr(test, "cases", [()])]

    with ThreadPoolExecutor(len(runs) if at_once else 1) as runner:
        results = [runner.submit(test, *case) for test, case in runs]
    failures = [f"{test.__name__}{case} failed:\n" + "".join(traceback.format_exception(error))
                for (test, case), result in zip(runs, results) if (error := result.exception())]
    if failures:
        sys.exit("\n".join(failures))


@contextlib.contextmanager
def running(*command, **options):
    with subprocess.Popen(command, **options) as process:
        try:
            yield process
        finally:
            process.terminate()


@contextlib.contextmanager
def server(pins=None, address=ADDRESS):
    """Runs the built server, with a file of `pins` if they are given, and checks that it stops
    cleanly."""
    with tempfile.TemporaryDirectory() as folder:
        file, log = pathlib.Path(folder, "landmarks.json"), pathlib.Path(folder, "log")
        command = [PROGRAM, "--listen", "%s:%d" % address]
        if pins is not None:
            file.write_bytes(json.dumps(pins, ensure_ascii=False).encode())
            command += ["--landmarks", file]

        with (log.open("w") as errors,
              running(*command, stdout=subprocess.PIPE, stderr=errors, text=True) as process):
            greeting = process.stdout.readline()
            assert greeting.startswith("listening on "), log.read_text()
            host, port = greeting.removeprefix("listening on ").split(":")
            yield Server((host, int(port)), log.read_text().splitlines())
        assert process.returncode == 0, (process.returncode, log.read_text())


class StandIn:
    """Plays a server of open sea, whose nth reply has the stamp `stamp_of(n)`. It answers `pace`
    requests a second, in turn and repeats included, as the real one does. Each reply then takes
    `lag` seconds to arrive, and a part of them, `loss`, never do."""

    def __init__(self, pace=math.inf, lag=0, loss=0, stamp_of=lambda _: 0):
        self.pace, self.lag, self.loss, self.stamp_of = pace, lag, loss, stamp_of
        self.requests, self.busy_until = 0, 0
        self.address = ("127.0.0.1", 0)

    @contextlib.contextmanager
    def running(self):
        with socket.socket(socket.AF_INET, socket.SOCK_DGRAM) as link:
            link.setsockopt(socket.SOL_SOCKET, socket.SO_RCVBUF, 1 << 22)
            link.bind(self.address)
            self.address, stop = link.getsockname(), threading.Event()
            thread = threading.Thread(target=self.serve, args=(link, stop))
            thread.start()
            try:
                yield self
            finally:
                stop.set()
                thread.join()

    @contextlib.contextmanager
    def down(self, refusing):
        """Keeps the port, so that no other test takes it."""
        with socket.socket(socket.AF_INET, socket.SOCK_DGRAM) as link:
            link.bind(self.address)
            self.address = link.getsockname()
            if refusing:
                link.connect(self.address)  # To anyone else, it's now as if the port were closed.
            yield

    def serve(self, link, stop):
        link.settimeout(0.01)
        chance, due = random.Random(1), []
        while not stop.is_set():
            with contextlib.suppress(TimeoutError):
                request, sender = link.recvfrom(2048)
                stamp = struct.pack(">I", self.stamp_of(self.requests))
                header = request[:3] + b"!" + request[4:20] + stamp
                reply = header.ljust(client.PACKET_SIZE, b"\0")
                self.requests += 1
                self.busy_until = max(self.busy_until, time.monotonic()) + 1 / self.pace
                if chance.random() >= self.loss:
                    heapq.heappush(due, (self.busy_until + self.lag, reply, sender))
            while due and due[0][0] <= time.monotonic():
                link.sendto(*heapq.heappop(due)[1:])
