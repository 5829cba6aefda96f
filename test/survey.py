#!/usr/bin/env -S python3 -B
"""Surveys worlds through the built server, and checks the rules on the bytes that it sends."""

import random
import socket
import time
from concurrent.futures import ThreadPoolExecutor

from support import ADDRESS, client, server

WATER = {"deep_sea", "shallows", "lake"}
FIRST, LAST = -(2**31), 2**31 - 1
chance = random.Random(1)


def listed(pins):
    """Takes a kind of landmark for each (seed, cell), and returns the entries of their file."""
    return [dict(seed=seed, q=q, r=r, kind=kind) for (seed, (q, r)), kind in pins.items()]


def square(q, r, side):
    return [(q + east, r + south) for east in range(side) for south in range(side)]


def cells_in(patch):
    q, r = client.center(patch)
    return [(q + east, r + south) for east, south in client.OFFSETS]


def check_edges(cells):
    for at, cell in cells.items():
        for mine, theirs in [("outflows", "inflows"), ("inflows", "outflows"),
                             ("roads", "roads"), ("supply", "supply")]:
            for neighbor in getattr(cell, mine):
                assert neighbor not in cells or at in getattr(cells[neighbor], theirs), (at, cell)


def check_rules(seed, replies, pins):
    cells = {}
    for reply in replies.values():
        assert len(reply) == client.PACKET_SIZE
        cells.update(client.decode(reply))
    assert len(cells) == 169 * len(replies)

    check_edges(cells)
    for at, cell in cells.items():
        where = (seed, at, cell)
        for neighbor in cell.outflows:
            assert neighbor not in cells or cells[neighbor].height <= cell.height, where
        if cell.site in ("village", "town", "city"):
            assert len(cell.inflows) >= 2, where
        if (seed, at) in pins:
            assert cell.site == pins[seed, at] and cell.terrain not in WATER, where
        if cell.outflows and not cell.inflows:
            follow_river(seed, cells, at, pins)
    return cells


def follow_river(seed, cells, at, pins):
    passed = set()
    while at in cells and cells[at].outflows:
        assert at not in passed, (seed, at)
        passed.add(at)
        [at] = cells[at].outflows
    assert at not in cells or cells[at].terrain in WATER or (seed, at) in pins, (seed, at)


def fetch_tiles(seed, patches, zoom):
    """Returns the tiles of the sheets around some of the patches, which have to agree."""
    middles = sorted({(q >> zoom, r >> zoom) for q, r in patches[::7]})
    tiles = {}
    for reply in client.fetch(ADDRESS, seed, middles, tries=20, zoom=zoom).values():
        for at, tile in client.decode(reply).items():
            assert client.is_on_map(at, zoom) and tiles.setdefault(at, tile) == tile, (zoom, at)
    return tiles


def check_tiles(tiles, zoom, replies):
    """Zooms in on each tile whose patches are all in `replies`, and returns how many there were."""
    check_edges(tiles)
    patches = {patch: client.decode(reply) for patch, reply in replies.items()}
    around = {neighbor for patch in patches for neighbor in client.neighbors(patch, 63)}
    tile_over = {cell: (q >> zoom, r >> zoom) for q, r in around for cell in cells_in((q, r))}
    ranking = client.SITES[8:] + (["city", "town", "village", "fort"] if zoom <= 2 else [])
    count = 0
    for (a, b), tile in tiles.items():
        covered = square(a << zoom, b << zoom, 1 << zoom)
        if not all(patch in patches for patch in covered):
            continue
        count += 1
        where = (zoom, a, b, tile)
        cells = [cell for patch in covered for cell in patches[patch].values()]
        sites = {cell.site for cell in cells}
        assert tile.site == next((site for site in ranking if site in sites), None), where
        for layer in ("inflows", "outflows", "roads", "supply"):
            reached = {tile_over[neighbor] for cell in cells for neighbor in getattr(cell, layer)}
            assert set(getattr(tile, layer)) == (reached - {(a, b)} if zoom <= 2 else set()), where
        assert (tile.river_width > 0) == bool(tile.outflows), where
    return count


def seconds_for(seed, positions, zoom=None):
    """Asks for one after another. It takes the best of three tries, in case the machine is busy."""
    times = []
    for _ in range(3):
        start = time.perf_counter()
        client.fetch(ADDRESS, seed, positions, window=1, zoom=zoom)
        times.append(time.perf_counter() - start)
    return min(times)


def flood():
    """Sends far more than the server can answer, and junk among it."""
    with socket.socket(socket.AF_INET, socket.SOCK_DGRAM) as link:
        for number in range(20_000):
            junk = chance.randbytes(chance.randrange(2000))
            link.sendto(junk if number % 2 else client.request(1, (number, 0)), ADDRESS)


# The origin, the four corners of the map, and a country that's crowded with landmarks.
areas = [(10, square(-12, 0, 18)), (5, square(-5, -5, 10))]
areas += [(2**64 - 1, square(q, r, 5)) for q in (FIRST, LAST - 4) for r in (FIRST, LAST - 4)]

pins = {}
for seed, patches in areas:
    for patch in patches:
        count = chance.choice([0, 1, 30, 120, 169] if seed == 5 else [0] * 9 + [1])
        for cell in chance.sample(cells_in(patch), count):
            pins[seed, cell] = chance.choice(client.SITES[8:])
pins.update({(5, (10_000 + i % 400 * 3, i // 400 * 3)): "ruin" for i in range(100_000)})

with server(listed(pins)):
    surveys = [client.fetch(ADDRESS, seed, patches) for seed, patches in areas]
    views = [(area, zoom) for area in range(len(areas)) for zoom in range(5)]
    sheets = [fetch_tiles(*areas[area], zoom) for area, zoom in views]

surveyed = [check_rules(seed, replies, pins) for (seed, _), replies in zip(areas, surveys)]
for layer in ("outflows", "roads", "supply"):
    assert sum(len(getattr(cell, layer)) for cell in surveyed[0].values()) > 500, layer

checked = [check_tiles(tiles, zoom, surveys[area]) for (area, zoom), tiles in zip(views, sheets)]
assert checked[:5] == [324, 81, 16, 2, 0] and checked[5:8] == [100, 16, 4], checked

# After a restart and a flood, editors that ask at once, in other orders, get the same bytes.
with server(listed(pins)[::-1]), ThreadPoolExecutor(len(areas)) as editors:
    flood()
    shuffled = [(seed, chance.sample(patches, len(patches))) for seed, patches in areas]
    again = editors.map(lambda area: client.fetch(ADDRESS, *area, window=8, tries=20), shuffled)
    assert list(again) == surveys
    again = editors.map(lambda view: fetch_tiles(*areas[view[0]], view[1]), reversed(views))
    assert list(again) == sheets[::-1]

# With a few hundred landmarks in view, a sheet comes sooner than 50 patches.
camps = chance.sample(square(-24, -24, 48), 400)
with server(listed({(10, client.center(patch)): "camp" for patch in camps})):
    limit = seconds_for(10, square(-3, -3, 8)[:50])
    for zoom in range(5):
        assert seconds_for(10, [(0, 0)], zoom) < limit, (zoom, limit)
