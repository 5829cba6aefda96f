#!/usr/bin/env -S python3 -B
"""Tests the programs in editor/ against a stand-in for the server."""

import contextlib
import itertools
import math
import pathlib
import subprocess
import sys

from support import StandIn, client, draw, run_tests


def stamps(replies):
    return {int.from_bytes(reply[20:24], "big") for reply in replies.values()}


def test_a_restart_with_new_landmarks_drops_the_older_patches():
    patches = [(q, 0) for q in range(40)]
    with StandIn(stamp_of=lambda number: 1 if number < 32 else 2).running() as server:
        replies = client.fetch(server.address, 7, patches)
    assert sorted(replies) == patches and stamps(replies) == {2}, stamps(replies)


def test_a_map_is_whole_and_of_one_world_whenever_the_landmarks_change():
    patches = [(q, 0) for q in range(5)]
    for window, zoom in itertools.product((1, 2, 5), (None, 2)):
        for changes in itertools.combinations_with_replacement(range(12), 2):
            server = StandIn(stamp_of=lambda number: sum(number >= change for change in changes))
            with server.running():
                replies = client.fetch(server.address, 7, patches, window, zoom=zoom)
            assert sorted(replies) == patches and len(stamps(replies)) == 1, (window, changes)
            assert {reply[:4] for reply in replies.values()} == {b"ZM2!" if zoom else b"HEX!"}


def test_there_is_no_map_if_the_landmarks_never_settle():
    server = StandIn(stamp_of=lambda number: number)
    with server.running(), contextlib.suppress(TimeoutError):
        client.fetch(server.address, 7, [(0, 0), (1, 0)])
        raise AssertionError("it returned a map")


def test_the_last_patch_can_be_drawn():
    with StandIn().running() as server:
        host, port = server.address
        arguments = [f"{host}:{port}", "map.png", "--patch", "2147483647", "0", "--scale", "40"]
        subprocess.run([sys.executable, "-B", draw.__file__, *arguments], check=True)
    assert pathlib.Path("map.png").read_bytes().startswith(b"\x89PNG")


def test_a_picture_shows_all_of_the_map_that_is_in_view_and_no_more():
    def in_view(middle):
        return draw.visible_patches(draw.Picture(400, 300, client.center(middle), 8), middle)

    first, last = -(2**31), 2**31 - 1
    for q, r in itertools.product([first, first + 1, 0, last - 1, last], repeat=2):
        around = [(q + east, r + south) for east, south in in_view((0, 0))]
        on_map = [patch for patch in around if first <= min(patch) and max(patch) <= last]
        assert (q, r) in on_map and in_view((q, r)) == on_map, (q, r)


def test_the_sheets_of_a_picture_have_every_tile_that_is_in_view():
    ends = [-(2**31), -(2**31) + 70, -1, 2**31 - 3, 2**31 - 1]
    for zoom, q, r in itertools.product(range(5), ends, ends):
        picture = draw.TilePicture(300, 200, (q, r), 8, zoom)
        sheets = draw.visible_sheets(picture)
        assert all(client.is_on_map(sheet) for sheet in sheets), (zoom, q, r)
        fetched = {(a + east, b + south) for a, b in sheets for east, south in client.OFFSETS}
        for east, south in itertools.product(range(-30, 31), repeat=2):
            tile = (q >> zoom) + east, (r >> zoom) + south
            x, y = picture.pixel_of(tile)
            if -8 < x < 308 and -8 < y < 208 and client.is_on_map(tile, zoom):
                assert tile in fetched, (zoom, q, r, tile)


def test_a_tile_is_drawn_where_its_patches_are_in_a_picture_of_cells():
    for zoom, middle in itertools.product(range(5), [(-1, 4), (2**31 - 1, -(2**31))]):
        n = 2**zoom
        tiles = draw.TilePicture(400, 300, middle, 20, zoom)
        cells = draw.Picture(400, 300, client.center(middle), 20 / 13 / n)
        home = middle[0] // n, middle[1] // n
        for a, b in client.neighbors(home, 63):
            patches = itertools.product(range(a * n, a * n + n), range(b * n, b * n + n))
            pixels = [cells.pixel_of(client.center(patch)) for patch in patches]
            mean = [sum(axis) / n**2 for axis in zip(*pixels)]
            assert math.dist(tiles.pixel_of((a, b)), mean) < 1e-6, (zoom, a, b)
            assert math.isclose(math.dist(tiles.pixel_of((a, b)), tiles.pixel_of(home)), 20)


def test_the_last_tile_can_be_drawn():
    with StandIn().running() as server:
        host, port = server.address
        arguments = [f"{host}:{port}", "tiles.png", "--patch", "2147483647", "0", "--zoom", "0"]
        subprocess.run([sys.executable, "-B", draw.__file__, *arguments], check=True)
    assert pathlib.Path("tiles.png").read_bytes().startswith(b"\x89PNG")


run_tests()
