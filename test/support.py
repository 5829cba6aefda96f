"""What the scripts in this folder share. They get the programs in editor/ from here too."""

import contextlib
import json
import os
import pathlib
import re
import subprocess
import sys
import tempfile
import traceback
from collections import namedtuple
from concurrent.futures import ThreadPoolExecutor

EDITOR = pathlib.Path(__file__).resolve().parent.parent / "editor"
sys.path.insert(0, str(EDITOR))
import client
import draw

PROGRAM = os.environ["PROGRAM"]
ADDRESS = ("127.0.0.1", int(os.environ["PORT"]))
EXAMPLE_PINS = json.loads((EDITOR / "landmarks.json").read_text())

# The warnings are the lines that it wrote to standard error before it said that it's listening.
Server = namedtuple("Server", "address warnings")


def cases(arguments):
    """Has a test run once for each tuple of arguments."""

    def mark(test):
        test.cases = list(arguments)
        return test

    return mark


def run_tests(at_once=False):
    """Runs each of the script's functions whose name begins with test_, and reports all that fail.
    The names come from its text, so a test that's defined after this call is an error."""
    script = sys.modules["__main__"]
    names = re.findall(r"^def (test_\w+)", pathlib.Path(script.__file__).read_text(), re.MULTILINE)
    assert len(set(names)) == len(names), "two tests have the same name"
    tests = [getattr(script, name) for name in names]
    runs = [(test, case) for test in tests for case in getattr(test, "cases", [()])]

    with ThreadPoolExecutor(len(runs) if at_once else 1) as runner:
        results = [runner.submit(test, *case) for test, case in runs]
    failures = [f"{test.__name__}{case} failed:\n" + "".join(traceback.format_exception(error))
                for (test, case), result in zip(runs, results) if (error := result.exception())]
    if failures:
        sys.exit("\n".join(failures))


@contextlib.contextmanager
def running(*command, **options):
    with subprocess.Popen(command, **options) as process:
        try:
            yield process
        finally:
            process.terminate()


@contextlib.contextmanager
def server(pins=None, address=ADDRESS):
    """Runs the built server, with a file of `pins` if they are given, and checks that it stops
    cleanly."""
    with tempfile.TemporaryDirectory() as folder:
        file, log = pathlib.Path(folder, "landmarks.json"), pathlib.Path(folder, "log")
        command = [PROGRAM, "--listen", "%s:%d" % address]
        if pins is not None:
            file.write_bytes(json.dumps(pins, ensure_ascii=False).encode())
            command += ["--landmarks", file]

        with (log.open("w") as errors,
              running(*command, stdout=subprocess.PIPE, stderr=errors, text=True) as process):
            greeting = process.stdout.readline()
            assert greeting.startswith("listening on "), log.read_text()
            host, port = greeting.removeprefix("listening on ").split(":")
            yield Server((host, int(port)), log.read_text().splitlines())
        assert process.returncode == 0, (process.returncode, log.read_text())
