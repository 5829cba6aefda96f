#!/usr/bin/env -S python3 -B
"""Tests editor/draw.py as a command: its options, its files, how it ends, and many at once. This is
apart from draw_pictures.py so that each takes under a minute."""

import contextlib
import os
import pathlib
import socket
import struct
import subprocess
import sys
import time
import zlib

from support import ADDRESS, EXAMPLE_PINS, StandIn, cases, client, draw, run_tests, running, server

EXAMPLE_VIEW = ["--seed", "10", "--patch", "-1", "4"]


def drawing(out, *options, address=ADDRESS):
    command = [sys.executable, "-B", draw.__file__, "%s:%d" % address, out, *options]
    return running(*command, stderr=subprocess.PIPE)


def drawn(*options, address=ADDRESS):
    """Returns the file that it writes."""
    out = pathlib.Path("map.png")
    out.unlink(missing_ok=True)
    with drawing(out, *options, address=address) as process:
        assert process.wait() == 0, process.stderr.read()
    return out.read_bytes()


def pixels_in(file):
    """Reads a PNG file as draw.py writes it: one chunk of rows, each with a 0 before its pixels."""
    width, height = struct.unpack_from(">II", file, 16)
    rows, size = zlib.decompress(file[41:-16]), 1 + 3 * width
    assert rows[::size] == bytes(height)
    return b"".join(rows[start + 1 : start + size] for start in range(0, len(rows), size))


@cases([(2675158523,), (1920672041, "--zoom", "1"), (1091229804, "--zoom", "4")])
def test_the_example_pictures_stay_the_same_from_one_release_to_the_next(checksum, *options):
    with server(EXAMPLE_PINS):
        assert zlib.crc32(pixels_in(drawn(*EXAMPLE_VIEW, *options))) == checksum


def test_the_default_picture_is_of_seed_7_around_the_origin_at_scale_8():
    with server(EXAMPLE_PINS):
        assert drawn() == drawn("--seed", "7", "--patch", "0", "0", "--scale", "8")


def test_a_zoom_beyond_4_is_refused():
    with drawing("refused.png", "--zoom", "5") as process:
        assert process.wait() == 2 and not os.path.exists("refused.png")


@cases([("--scale", "40"), ("--zoom", "0")])
def test_the_last_patch_and_the_last_tile_can_be_drawn(*options):
    with StandIn().running() as stand_in:
        file = drawn("--patch", "2147483647", "0", *options, address=stand_in.address)
    assert file.startswith(b"\x89PNG")


def test_ten_designers_who_zoom_out_at_once_get_their_pictures_and_leave_the_server_free():
    outs = [pathlib.Path(f"{number}.png") for number in range(10)]
    with server(EXAMPLE_PINS), contextlib.ExitStack() as stack:
        drawings = [stack.enter_context(drawing(out, *EXAMPLE_VIEW, "--zoom", "2")) for out in outs]
        codes = [process.wait() for process in drawings]
        assert codes == [0] * 10, codes

        start = time.monotonic()
        client.fetch(ADDRESS, 10, [(0, 0)])
        assert time.monotonic() - start < 2
    assert len({out.read_bytes() for out in outs}) == 1


def test_a_drawing_outlasts_a_restart_and_shows_only_the_new_landmarks():
    # The test plays the first server, so that it's sure to stop in the middle of the fetch.
    patches = draw.CellPicture(1600, 1100, (-1, 4), 4).positions_to_fetch()
    with server(EXAMPLE_PINS):
        replies = client.fetch(ADDRESS, 10, patches, names=False)
    by_request = {reply[4:20]: reply for reply in replies.values()}

    link = socket.socket(socket.AF_INET, socket.SOCK_DGRAM)
    link.bind(ADDRESS)
    link.settimeout(30)
    with drawing("restart.png", *EXAMPLE_VIEW, "--scale", "4") as process:
        with link:
            for _ in patches[:-40]:
                request, sender = link.recvfrom(2048)
                link.sendto(by_request[request[4:20]], sender)
        time.sleep(7)
        with server():
            assert process.wait() == 0, process.stderr.read()
            draw.draw_view(ADDRESS, 10, (-1, 4), 4).save("bare.png")
    assert pathlib.Path("restart.png").read_bytes() == pathlib.Path("bare.png").read_bytes()


def test_with_no_server_a_drawing_ends_with_one_line_and_no_picture():
    start = time.monotonic()
    with drawing("nothing.png", *EXAMPLE_VIEW) as process:
        [line] = process.stderr.read().decode().splitlines()
        assert process.wait() == 1 and "%s:%d" % ADDRESS in line, line
    assert 10 <= time.monotonic() - start <= 15 and not os.path.exists("nothing.png")


run_tests()
