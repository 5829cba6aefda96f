#!/usr/bin/env python3
"""Surveys worlds through the built server, and checks the rules on the bytes that it sends."""

import contextlib
import json
import os
import pathlib
import random
import socket
import subprocess
import sys
from concurrent.futures import ThreadPoolExecutor

sys.dont_write_bytecode = True
sys.path.insert(0, str(pathlib.Path(__file__).resolve().parent.parent / "editor"))
import client

ADDRESS = ("127.0.0.1", int(os.environ["PORT"]))
WATER = {"deep_sea", "shallows", "lake"}
FIRST, LAST = -(2**31), 2**31 - 1
chance = random.Random(1)


@contextlib.contextmanager
def server(pins):
    """Runs the server with `pins`, which maps each (seed, cell) to a kind of landmark."""
    entries = [dict(seed=seed, q=q, r=r, kind=kind) for (seed, (q, r)), kind in pins.items()]
    pathlib.Path("landmarks.json").write_text(json.dumps(entries))
    command = [os.environ["PROGRAM"], "--listen", "%s:%d" % ADDRESS, "--landmarks", "landmarks.json"]
    with subprocess.Popen(command, stdout=subprocess.PIPE) as process:
        try:
            assert process.stdout.readline().startswith(b"listening")
            yield
        finally:
            process.terminate()
    assert process.returncode == 0


def square(q, r, side):
    return [(q + east, r + south) for east in range(side) for south in range(side)]


def cells_in(patch):
    q, r = client.center(patch)
    return [(q + east, r + south) for east, south in client.OFFSETS]


def check_rules(seed, replies, pins):
    cells = {}
    for reply in replies.values():
        assert len(reply) == client.PACKET_SIZE
        cells.update(client.decode(reply))
    assert len(cells) == 169 * len(replies)

    for at, cell in cells.items():
        where = (seed, at, cell)
        for mine, theirs in [("outflows", "inflows"), ("inflows", "outflows"),
                             ("roads", "roads"), ("supply", "supply")]:
            for neighbor in getattr(cell, mine):
                assert neighbor not in cells or at in getattr(cells[neighbor], theirs), where
        for neighbor in cell.outflows:
            assert neighbor not in cells or cells[neighbor].height <= cell.height, where
        if cell.site in ("village", "town", "city"):
            assert len(cell.inflows) >= 2, where
        if (seed, at) in pins:
            assert cell.site == pins[seed, at] and cell.terrain not in WATER, where
        if cell.outflows and not cell.inflows:
            follow_river(seed, cells, at, pins)
    return cells


def follow_river(seed, cells, at, pins):
    passed = set()
    while at in cells and cells[at].outflows:
        assert at not in passed, (seed, at)
        passed.add(at)
        [at] = cells[at].outflows
    assert at not in cells or cells[at].terrain in WATER or (seed, at) in pins, (seed, at)


def flood():
    """Sends far more than the server can answer, and junk among it."""
    with socket.socket(socket.AF_INET, socket.SOCK_DGRAM) as link:
        for number in range(20_000):
            junk = chance.randbytes(chance.randrange(2000))
            link.sendto(junk if number % 2 else client.request(1, (number, 0)), ADDRESS)


# The origin, the four corners of the map, and a country that's crowded with landmarks.
areas = [(10, square(-12, 0, 18)), (5, square(-5, -5, 10))]
areas += [(2**64 - 1, square(q, r, 5)) for q in (FIRST, LAST - 4) for r in (FIRST, LAST - 4)]

pins = {}
for seed, patches in areas:
    for patch in patches:
        count = chance.choice([0, 1, 30, 120, 169] if seed == 5 else [0] * 9 + [1])
        for cell in chance.sample(cells_in(patch), count):
            pins[seed, cell] = chance.choice(client.SITES[8:])
pins.update({(5, (10_000 + i % 400 * 3, i // 400 * 3)): "ruin" for i in range(100_000)})

with server(pins):
    surveys = [client.fetch(ADDRESS, seed, patches) for seed, patches in areas]

surveyed = [check_rules(seed, replies, pins) for (seed, _), replies in zip(areas, surveys)]
for layer in ("outflows", "roads", "supply"):
    assert sum(len(getattr(cell, layer)) for cell in surveyed[0].values()) > 500, layer

# After a restart and a flood, editors that ask at once, in other orders, get the same bytes.
with server(dict(reversed(pins.items()))), ThreadPoolExecutor(len(areas)) as editors:
    flood()
    shuffled = [(seed, chance.sample(patches, len(patches))) for seed, patches in areas]
    again = editors.map(lambda area: client.fetch(ADDRESS, *area, window=8, tries=20), shuffled)
    assert list(again) == surveys
