#!/usr/bin/env -S python3 -B
"""Tests the cells and tiles that the built server sends, by surveying parts of several worlds."""

import functools
import random
import socket
import time
from concurrent.futures import ThreadPoolExecutor

from support import ADDRESS, client, run_tests, server

WATER = {"deep_sea", "shallows", "lake"}
FIRST, LAST = -(2**31), 2**31 - 1
chance = random.Random(1)


def listed(pins):
    """Takes a kind of landmark for each (seed, cell), and returns the entries of their file."""
    return [dict(seed=seed, q=q, r=r, kind=kind) for (seed, (q, r)), kind in pins.items()]


def square(q, r, side):
    return [(q + east, r + south) for east in range(side) for south in range(side)]


def cells_in(patch):
    q, r = client.center(patch)
    return [(q + east, r + south) for east, south in client.OFFSETS]


def scatter_pins(areas):
    """Returns a kind of landmark for each (seed, cell). Seed 5 is crowded with them."""
    pins = {}
    for seed, patches in areas:
        for patch in patches:
            count = chance.choice([0, 1, 30, 120, 169] if seed == 5 else [0] * 9 + [1])
            for cell in chance.sample(cells_in(patch), count):
                pins[seed, cell] = chance.choice(client.LANDMARKS)
    return pins | {(5, (10_000 + i % 400 * 3, i // 400 * 3)): "ruin" for i in range(100_000)}


# The origin, a country that's crowded with landmarks, and the four corners of the map.
AREAS = [(10, square(-12, 0, 18)), (5, square(-5, -5, 10))]
AREAS += [(2**64 - 1, square(q, r, 5)) for q in (FIRST, LAST - 4) for r in (FIRST, LAST - 4)]
VIEWS = [(area, zoom) for area in range(len(AREAS)) for zoom in range(5)]
PINS = scatter_pins(AREAS)


def check_edges(cells):
    for at, cell in cells.items():
        for mine, theirs in [("outflows", "inflows"), ("inflows", "outflows"),
                             ("roads", "roads"), ("supply", "supply")]:
            for neighbor in getattr(cell, mine):
                assert neighbor not in cells or at in getattr(cells[neighbor], theirs), (at, cell)


def cells_of(replies):
    return {at: cell for reply in replies.values() for at, cell in client.decode(reply).items()}


def check_rules(seed, replies):
    cells = cells_of(replies)
    assert all(len(reply) == client.PACKET_SIZE for reply in replies.values())
    assert len(cells) == 169 * len(replies)

    check_edges(cells)
    for at, cell in cells.items():
        where = (seed, at, cell)
        for neighbor in cell.outflows:
            assert neighbor not in cells or cells[neighbor].height <= cell.height, where
        if cell.site in ("village", "town", "city"):
            assert len(cell.inflows) >= 2, where
        if (seed, at) in PINS:
            assert cell.site == PINS[seed, at] and cell.terrain not in WATER, where
        if cell.outflows and not cell.inflows:
            follow_river(seed, cells, at)


def follow_river(seed, cells, at):
    passed = set()
    while at in cells and cells[at].outflows:
        assert at not in passed, (seed, at)
        passed.add(at)
        [at] = cells[at].outflows
    assert at not in cells or cells[at].terrain in WATER or (seed, at) in PINS, (seed, at)


def fetch_tiles(seed, patches, zoom):
    """Returns the tiles of the sheets around some of the patches, which have to agree."""
    middles = sorted({(q >> zoom, r >> zoom) for q, r in patches[::7]})
    tiles = {}
    for reply in client.fetch(ADDRESS, seed, middles, tries=20, zoom=zoom).values():
        for at, tile in client.decode(reply).items():
            assert client.is_on_map(at, zoom) and tiles.setdefault(at, tile) == tile, (zoom, at)
    return tiles


def check_tiles(tiles, zoom, replies):
    """Zooms in on each tile whose patches are all in `replies`, and returns how many there were."""
    check_edges(tiles)
    patches = {patch: client.decode(reply) for patch, reply in replies.items()}
    around = {neighbor for patch in patches for neighbor in client.neighbors(patch, 63)}
    tile_over = {cell: (q >> zoom, r >> zoom) for q, r in around for cell in cells_in((q, r))}
    ranking = client.LANDMARKS + (["city", "town", "village", "fort"] if zoom <= 2 else [])
    count = 0
    for (a, b), tile in tiles.items():
        covered = square(a << zoom, b << zoom, 1 << zoom)
        if not all(patch in patches for patch in covered):
            continue
        count += 1
        where = (zoom, a, b, tile)
        cells = [cell for patch in covered for cell in patches[patch].values()]
        sites = {cell.site for cell in cells}
        assert tile.site == next((site for site in ranking if site in sites), None), where
        for layer in ("inflows", "outflows", "roads", "supply"):
            reached = {tile_over[neighbor] for cell in cells for neighbor in getattr(cell, layer)}
            assert set(getattr(tile, layer)) == (reached - {(a, b)} if zoom <= 2 else set()), where
        assert (tile.river_width > 0) == bool(tile.outflows), where
    return count


def seconds_for(seed, positions, zoom=None):
    """Asks for one after another. It takes the best of three tries, in case the machine is busy."""
    times = []
    for _ in range(3):
        start = time.perf_counter()
        client.fetch(ADDRESS, seed, positions, window=1, zoom=zoom)
        times.append(time.perf_counter() - start)
    return min(times)


def flood():
    """Sends far more than the server can answer, and junk among it."""
    with socket.socket(socket.AF_INET, socket.SOCK_DGRAM) as link:
        for number in range(20_000):
            junk = chance.randbytes(chance.randrange(2000))
            link.sendto(junk if number % 2 else client.request(1, (number, 0)), ADDRESS)


@functools.cache
def survey():
    """Returns the replies for each area's patches, and each view's tiles."""
    with server(listed(PINS)):
        return ([client.fetch(ADDRESS, seed, patches) for seed, patches in AREAS],
                [fetch_tiles(*AREAS[area], zoom) for area, zoom in VIEWS])


def test_edges_meet_rivers_run_down_to_water_and_towns_and_landmarks_are_in_place():
    replies, _ = survey()
    for (seed, _), patches in zip(AREAS, replies):
        check_rules(seed, patches)


def test_the_land_around_the_origin_has_rivers_roads_and_supply_routes():
    replies, _ = survey()
    cells = cells_of(replies[0]).values()
    for layer in ("outflows", "roads", "supply"):
        assert sum(len(getattr(cell, layer)) for cell in cells) > 500, layer


def test_tiles_meet_and_show_the_sites_and_crossings_of_their_cells():
    replies, sheets = survey()
    counts = [check_tiles(tiles, zoom, replies[area]) for (area, zoom), tiles in zip(VIEWS, sheets)]
    assert counts[:5] == [324, 81, 16, 2, 0] and counts[5:8] == [100, 16, 4], counts


def test_after_a_restart_and_a_flood_editors_that_ask_at_once_in_other_orders_get_the_same_map():
    replies, sheets = survey()
    with server(listed(PINS)[::-1]), ThreadPoolExecutor(len(AREAS)) as editors:
        flood()
        shuffled = [(seed, chance.sample(patches, len(patches))) for seed, patches in AREAS]
        again = editors.map(lambda area: client.fetch(ADDRESS, *area, window=8, tries=20), shuffled)
        assert list(again) == replies
        again = editors.map(lambda view: fetch_tiles(*AREAS[view[0]], view[1]), reversed(VIEWS))
        assert list(again) == sheets[::-1]


def test_with_a_few_hundred_landmarks_in_view_a_sheet_comes_sooner_than_50_patches():
    camps = chance.sample(square(-24, -24, 48), 400)
    with server(listed({(10, client.center(patch)): "camp" for patch in camps})):
        limit = seconds_for(10, square(-3, -3, 8)[:50])
        for zoom in range(5):
            assert seconds_for(10, [(0, 0)], zoom) < limit, (zoom, limit)


run_tests()
