"""A client for the map server, written from the protocol in README.md."""

import socket
import struct
from collections import namedtuple

PACKET_SIZE = 1207
DIRECTIONS = [(1, 0), (0, 1), (-1, 1), (-1, 0), (0, -1), (1, -1)]
OFFSETS = [(q, r) for r in range(-7, 8) for q in range(-7, 8) if abs(q + r) <= 7]
TERRAINS = "deep_sea shallows lake marsh grass farmland forest desert hills mountain snow".split()
SITES = [None, "village", "town", "city", "fort", None, None, None]
SITES += "castle temple mine ruin tower camp battlefield monument".split()

Cell = namedtuple("Cell", "height terrain site inflows outflows roads supply river_width")


def center(patch):
    q, r = patch
    return 15 * q + 7 * r, 8 * r - 7 * q


def is_on_map(patch):
    return all(-(2**31) <= coordinate < 2**31 for coordinate in patch)


def neighbors(cell, mask):
    return [(cell[0] + q, cell[1] + r) for bit, (q, r) in enumerate(DIRECTIONS) if mask >> bit & 1]


def request(seed, patch):
    return struct.pack(">4sQii", b"HEX?", seed, *patch).ljust(PACKET_SIZE, b"\0")


def decode(reply):
    """Returns a reply's cells, by their position in the world."""
    center_q, center_r = center(struct.unpack_from(">ii", reply, 12))
    cells = {}
    for (q, r), (height, kind, links) in zip(OFFSETS, struct.iter_unpack(">hBI", reply[24:])):
        at = center_q + q, center_r + r
        ways = [neighbors(at, links >> shift & 63) for shift in (0, 6, 12, 18)]
        cells[at] = Cell(height, TERRAINS[kind & 15], SITES[kind >> 4], *ways, links >> 24)
    return cells


def stamp(reply):
    return reply[20:24]


def fetch(address, seed, patches, window=32, tries=5):
    """Returns the reply for each patch. It starts again if the landmarks change along the way."""
    for _ in range(tries):
        replies = fetch_once(address, seed, patches, window, tries)
        if len({stamp(reply) for reply in replies.values()}) <= 1:
            return replies
    raise TimeoutError("the server's landmarks keep changing")


def fetch_once(address, seed, patches, window, tries):
    """Asks for a few patches at a time, and again if any are lost."""
    replies = {}
    with socket.socket(socket.AF_INET, socket.SOCK_DGRAM) as link:
        link.connect(address)
        link.settimeout(2)
        for start in range(0, len(patches), window):
            missing = set(patches[start : start + window])
            for _ in range(tries):
                for patch in missing:
                    link.send(request(seed, patch))
                try:
                    while missing:
                        reply = link.recv(2048)
                        tag, reply_seed, q, r = struct.unpack_from(">4sQii", reply)
                        if tag == b"HEX!" and reply_seed == seed and (q, r) in missing:
                            replies[q, r] = reply
                            missing.remove((q, r))
                    break
                except TimeoutError:
                    pass
            if missing:
                raise TimeoutError(f"no reply for {sorted(missing)}")
    return replies
