"""What the scripts in this folder share. They get the programs in editor/ from here too."""

import contextlib
import json
import os
import pathlib
import subprocess
import sys
import tempfile
from collections import namedtuple

EDITOR = pathlib.Path(__file__).resolve().parent.parent / "editor"
sys.path.insert(0, str(EDITOR))
import client
import draw

PROGRAM = os.environ["PROGRAM"]
ADDRESS = ("127.0.0.1", int(os.environ["PORT"]))
EXAMPLE_PINS = json.loads((EDITOR / "landmarks.json").read_text())

# The warnings are the lines that it wrote to standard error before it said that it's listening.
Server = namedtuple("Server", "address warnings")


@contextlib.contextmanager
def running(*command, **options):
    with subprocess.Popen(command, **options) as process:
        try:
            yield process
        finally:
            process.terminate()


@contextlib.contextmanager
def server(pins=None, address=ADDRESS):
    """Runs the built server, with a file of `pins` if they are given, and checks that it stops
    cleanly."""
    with tempfile.TemporaryDirectory() as folder:
        file, log = pathlib.Path(folder, "landmarks.json"), pathlib.Path(folder, "log")
        command = [PROGRAM, "--listen", "%s:%d" % address]
        if pins is not None:
            file.write_bytes(json.dumps(pins, ensure_ascii=False).encode())
            command += ["--landmarks", file]

        with (log.open("w") as errors,
              running(*command, stdout=subprocess.PIPE, stderr=errors, text=True) as process):
            greeting = process.stdout.readline()
            assert greeting.startswith("listening on "), log.read_text()
            host, port = greeting.removeprefix("listening on ").split(":")
            yield Server((host, int(port)), log.read_text().splitlines())
        assert process.returncode == 0, (process.returncode, log.read_text())
