#!/usr/bin/env python3
"""Runs the drawing tool as designers do, against the built server."""

import contextlib
import os
import pathlib
import subprocess
import sys
import time

EDITOR = pathlib.Path(__file__).resolve().parent.parent / "editor"
sys.dont_write_bytecode = True
sys.path.insert(0, str(EDITOR))
import client

ADDRESS = ("127.0.0.1", int(os.environ["PORT"]))
LANDMARKS = ["--landmarks", EDITOR / "landmarks.json"]


@contextlib.contextmanager
def running(*command, **options):
    with subprocess.Popen(command, **options) as process:
        try:
            yield process
        finally:
            process.terminate()


@contextlib.contextmanager
def server(*options):
    command = [os.environ["PROGRAM"], "--listen", "%s:%d" % ADDRESS, *options]
    with running(*command, stdout=subprocess.PIPE) as process:
        assert process.stdout.readline().startswith(b"listening")
        yield


def drawing(out, *options):
    arguments = ["%s:%d" % ADDRESS, out, "--seed", "10", "--patch", "-1", "4", *options]
    return running(sys.executable, "-B", EDITOR / "draw.py", *arguments, stderr=subprocess.PIPE)


def test_ten_designers_who_zoom_out_at_once_get_their_pictures_and_leave_the_server_free():
    outs = [pathlib.Path(f"{number}.png") for number in range(10)]
    with server(*LANDMARKS), contextlib.ExitStack() as stack:
        drawings = [stack.enter_context(drawing(out, "--zoom", "2")) for out in outs]
        codes = [process.wait() for process in drawings]
        assert codes == [0] * 10, codes

        start = time.monotonic()
        client.fetch(ADDRESS, 10, [(0, 0)])
        assert time.monotonic() - start < 2
    assert len({out.read_bytes() for out in outs}) == 1


test_ten_designers_who_zoom_out_at_once_get_their_pictures_and_leave_the_server_free()
