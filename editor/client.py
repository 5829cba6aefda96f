"""A client for the map server, written from the protocol in README.md."""

import contextlib
import math
import socket
import struct
import time
from collections import OrderedDict, namedtuple

PACKET_SIZE = 1207
MAX_PACKET_SIZE = 1500
DIRECTIONS = [(1, 0), (0, 1), (-1, 1), (-1, 0), (0, -1), (1, -1)]
OFFSETS = [(q, r) for r in range(-7, 8) for q in range(-7, 8) if abs(q + r) <= 7]
TERRAINS = "deep_sea shallows lake marsh grass farmland forest desert hills mountain snow".split()
LANDMARKS = "castle temple mine ruin tower camp battlefield monument".split()
SITES = [None, "village", "town", "city", "fort", None, None, None, *LANDMARKS]
OFF_THE_MAP = 15

SILENCE = 2  # seconds with no reply, after which the client asks again
BUSY_DELAY = 0.5  # A reply that takes this much longer than the quickest was kept waiting.
FIRST_SHEETS = 8  # Sheets are slow to make, so ask for few until the server is seen to keep up.

Cell = namedtuple("Cell", "height terrain site inflows outflows roads supply river_width name")


def center(patch):
    q, r = patch
    return 15 * q + 7 * r, 8 * r - 7 * q


def is_on_map(at, zoom=0):
    """Takes a tile's position. At zoom 0, that's also a patch's."""
    return all(-(2**31) <= coordinate << zoom < 2**31 for coordinate in at)


def neighbors(cell, mask):
    return [(cell[0] + q, cell[1] + r) for bit, (q, r) in enumerate(DIRECTIONS) if mask >> bit & 1]


def tag(zoom, mark):
    return (b"HEX" if zoom is None else b"ZM%d" % zoom) + mark


def request(seed, at, zoom=None, names=True):
    """Asks for the patch `at`, or given a zoom, for the sheet around the tile `at`. A patch only
    comes with the names that its request has room for."""
    size = MAX_PACKET_SIZE if names and zoom is None else PACKET_SIZE
    return struct.pack(">4sQii", tag(zoom, b"?"), seed, *at).ljust(size, b"\0")


def decode_names(reply):
    """Returns the names that follow a patch's cells, by their cell's place in the patch."""
    names, rest = {}, reply[PACKET_SIZE:]
    while rest:
        place, size = rest[:2]
        names[place], rest = rest[2 : 2 + size].decode(), rest[2 + size :]
    return names


def decode(reply):
    """Returns a patch's cells, or a sheet's tiles that are on the map, by their position. A
    cell's name is None unless one came for its landmark."""
    position = struct.unpack_from(">ii", reply, 12)
    center_q, center_r = center(position) if reply.startswith(b"HEX") else position
    cells, names = {}, decode_names(reply)
    for place, (q, r) in enumerate(OFFSETS):
        height, kind, links = struct.unpack_from(">hBI", reply, 24 + 7 * place)
        if kind & 15 == OFF_THE_MAP:
            continue
        at = center_q + q, center_r + r
        ways = [neighbors(at, links >> shift & 63) for shift in (0, 6, 12, 18)]
        terrain, site = TERRAINS[kind & 15], SITES[kind >> 4]
        cells[at] = Cell(height, terrain, site, *ways, links >> 24, names.get(place))
    return cells


def stamp(reply):
    return reply[20:24]


class Pacer:
    """Decides what to ask for next, and when. It awaits up to `room` replies at a time. That grows
    to `window` while the server keeps up, and drops to one after a silence."""

    def __init__(self, positions, room, window, tries):
        self.room, self.window, self.tries = room, window, tries
        self.missing = OrderedDict.fromkeys(positions, 0)  # with when each was last asked for
        self.awaited = set()  # those that were asked for since the last silence
        self.quickest = math.inf  # the seconds that the quickest reply took
        self.silences = 0  # since the last reply

    def has_room(self):
        return len(self.awaited) < min(self.room, self.window, len(self.missing))

    def take_next(self):
        """A late reply looks like a lost one, and the server would make it twice, so nothing is
        asked for again until all the rest has been."""
        at, _ = self.missing.popitem(last=False)
        self.missing[at] = time.monotonic()
        self.awaited.add(at)
        return at

    def note_reply(self, at):
        self.awaited.discard(at)
        self.silences = 0
        delay = time.monotonic() - self.missing.pop(at)
        self.quickest = min(self.quickest, delay)
        if delay < self.quickest + BUSY_DELAY:
            self.room += 1

    def note_silence(self):
        self.awaited, self.room, self.silences = set(), 1, self.silences + 1
        if self.silences > self.tries:
            raise TimeoutError(f"no reply for {self.silences * SILENCE} seconds")


def fetch(address, seed, positions, window=32, tries=5, zoom=None, names=True, passes=5):
    """Returns the reply for each patch, or given a zoom, for each sheet, in the order of
    `positions`. It starts again if the landmarks change along the way, and raises TimeoutError if
    they do in each of `passes` passes. It also raises that once it has asked again `tries` times in
    a row with no reply, which takes 12 seconds for 5."""
    for _ in range(passes):
        pacer = Pacer(positions, window if zoom is None else FIRST_SHEETS, window, tries)
        with socket.socket(socket.AF_INET, socket.SOCK_DGRAM) as link:
            link.connect(address)
            replies = fetch_once(link, pacer, seed, zoom, names)
        if len({stamp(reply) for reply in replies.values()}) <= 1:
            return {at: replies[at] for at in positions}
    raise TimeoutError("the server's landmarks keep changing")


def fetch_once(link, pacer, seed, zoom, names):
    replies = {}
    while pacer.missing:
        while pacer.has_room():
            with contextlib.suppress(OSError):  # A server that's down is like one that's silent.
                link.send(request(seed, pacer.take_next(), zoom, names))

        if answer := next_reply(link, seed, pacer.missing, zoom):
            at, reply = answer
            replies[at] = reply
            pacer.note_reply(at)
        else:
            pacer.note_silence()
    return replies


def next_reply(link, seed, positions, zoom):
    """Returns one of the positions and its reply, or None after a silence."""
    deadline = time.monotonic() + SILENCE
    while (left := deadline - time.monotonic()) > 0:
        link.settimeout(left)
        with contextlib.suppress(OSError):
            reply = link.recv(2048)
            kind, reply_seed, q, r = struct.unpack_from(">4sQii", reply)
            if kind == tag(zoom, b"!") and reply_seed == seed and (q, r) in positions:
                return (q, r), reply
    return None
