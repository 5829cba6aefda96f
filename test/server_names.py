#!/usr/bin/env -S python3 -B
"""Tests the names that the built server sends, and its warnings of those that it can't."""

import random
import re
import socket

from support import ADDRESS, client, run_tests, server

chance = random.Random(1)


def names_in(reply):
    return {at: cell.name for at, cell in client.decode(reply).items() if cell.name is not None}


def ask(seed, patch, size):
    with socket.socket(socket.AF_INET, socket.SOCK_DGRAM) as link:
        link.settimeout(20)
        link.sendto(client.request(seed, patch)[:size], ADDRESS)
        return link.recv(65536)


def pins_in(seed, patch, sizes):
    """Pins a landmark for each size, anywhere in the patch, with a name of that many bytes."""
    q, r = client.center(patch)
    pins = []
    for (east, south), size in zip(chance.sample(client.OFFSETS, len(sizes)), sizes):
        letters = "".join(chance.choices('aZ "\\\n\0ö城🏰', k=size))
        name = letters.encode()[:size].decode(errors="ignore")
        name += "x" * (size - len(name.encode()))
        kind = chance.choice(client.LANDMARKS)
        pins.append(dict(seed=seed, q=q + east, r=r + south, kind=kind, name=name))
    return pins


def test_names_are_whole_and_only_left_out_for_want_of_room():
    crowds = [[255] * 169, [1] * 169, [255, 34], [255, 35], [0, 9, 0, 20]]
    crowds += [chance.choices(range(most), k=12) for most in (10, 40, 256) for _ in range(4)]
    patches = [(2**31 - 1, -(2**31))] + [(q, 3) for q in range(-8, 8)]
    views = {(seed, patch): pins_in(seed, patch, sizes)
             for seed in (10, 2**64 - 1) for patch, sizes in zip(patches, crowds)}
    with server([pin for pins in views.values() for pin in pins]):
        for (seed, patch), pins in views.items():
            given = {(pin["q"], pin["r"]): pin["name"] for pin in pins if pin["name"]}
            for size in (1207, 1210, 1232, 1463, 1464, 1499, 1500):
                reply = ask(seed, patch, size)
                got, where = names_in(reply), (seed, patch, size)
                assert len(reply) == 1207 + sum(2 + len(name.encode()) for name in got.values())
                assert len(reply) <= size and got.items() <= given.items(), where
                places = list(client.decode_names(reply))
                assert places == sorted(places), where
                for at in given.keys() - got.keys():
                    assert len(reply) + 2 + len(given[at].encode()) > size, where


def test_the_server_warns_of_a_name_exactly_when_the_largest_request_does_not_get_it():
    views = [(seed, patch) for seed in (0, 10, 2**64 - 1)
             for patch in [(0, 0), (1, 0), (-1, 1), (2**31 - 1, -(2**31))]]
    counts = set()
    for _ in range(100):
        pins, shown = [], chance.sample(views, chance.randrange(1, 5))
        for view in shown:
            most, crowd = chance.choice([(3, 169), (40, 30), (100, 12), (256, 6), (256, 30)])
            pins += pins_in(*view, chance.choices(range(most), k=chance.randrange(crowd + 1)))
        chance.shuffle(pins)
        with server(pins) as (_, warnings):
            got = {(seed, *at) for seed, patch in shown for at in names_in(ask(seed, patch, 1500))}

        lost = [[number, *place] for number, pin in enumerate(pins, 1)
                if pin["name"] and (place := (pin["seed"], pin["q"], pin["r"])) not in got]
        numbers = [list(map(int, re.findall(r"-?\d+", line))) for line in warnings]
        assert numbers == lost[:20] + ([[len(lost) - 20]] if lost[20:] else []), (warnings, lost)
        counts.add(len(lost))
    assert {0, 1} < counts and max(counts) > 20, counts


def test_names_change_no_cell_and_no_tile():
    patches = [(q, r) for q in range(-4, 2) for r in range(4, 10)]
    places = [pin for patch in patches for pin in pins_in(10, patch, [0] * chance.randrange(4))]
    maps, stamps = [], set()
    for name in ("", "Keep", "k" * 255):
        with server([pin | dict(name=name) for pin in places]):
            replies = client.fetch(ADDRESS, 10, patches)
            views = [replies[patch] for patch in patches]
            views += [client.fetch(ADDRESS, 10, [(0, 0)], zoom=zoom)[0, 0] for zoom in range(5)]
        maps.append([reply[24:1207] for reply in views])
        stamps |= {client.stamp(reply) for reply in views}
    assert maps[0] == maps[1] == maps[2] and len(stamps) == 3


run_tests()
