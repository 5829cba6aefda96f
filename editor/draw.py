#!/usr/bin/env python3
"""Draws part of a world as a PNG picture, from the patches or sheets that a server sends."""

import argparse
import itertools
import math
import struct
import sys
import zlib
from collections import namedtuple

import client

TERRAIN_COLORS = {
    "deep_sea": (52, 92, 140), "shallows": (92, 144, 186), "lake": (70, 132, 200),
    "marsh": (118, 156, 132), "grass": (164, 190, 116), "farmland": (222, 204, 112),
    "forest": (92, 144, 88), "desert": (226, 208, 160), "hills": (168, 156, 112),
    "mountain": (138, 126, 116), "snow": (238, 238, 242),
}
RIVER_COLOR = (58, 120, 200)
LARGE_RIVER_COLOR = (24, 78, 176)
ROAD_COLOR = (104, 70, 40)
SUPPLY_COLOR = (255, 150, 40)
SETTLEMENT_COLOR = (250, 244, 226)
OUTLINE_COLOR = (30, 24, 20)

# The radii are parts of the scale. Most tiles can have a site, so their marks are small.
Mark = namedtuple("Mark", "color radius_on_cell radius_on_tile")
SITE_MARKS = {
    "village": Mark(SETTLEMENT_COLOR, 0.35, 0.06),
    "town": Mark(SETTLEMENT_COLOR, 0.55, 0.1),
    "city": Mark(SETTLEMENT_COLOR, 0.85, 0.19),
    "fort": Mark((70, 70, 80), 0.45, 0.1),
}
LANDMARK_MARK = Mark((214, 60, 214), 0.6, 0.36)

# This is a little over, so that rounding can't lose a pixel between two dots.
HALF_A_PIXEL = 0.501


class Picture:
    """A picture with the cell `middle` at its middle, and `scale` pixels between cells."""

    steep_rise = 200  # in meters, from one cell to the next

    def __init__(self, width, height, middle, scale):
        self.width, self.height, self.middle, self.scale = width, height, middle, scale
        self.rows = [bytearray(3 * width) for _ in range(height)]

    def pixel_of(self, cell):
        q, r = cell[0] - self.middle[0], cell[1] - self.middle[1]
        return (self.width / 2 + (q + r / 2) * self.scale,
                self.height / 2 + r * self.scale * math.sqrt(3) / 2)

    def rows_near(self, y, reach):
        return range(max(math.ceil(y - reach), 0), min(math.floor(y + reach) + 1, self.height))

    def fill(self, row, left, right, color):
        left, right = max(round(left), 0), min(round(right), self.width)
        if left < right:
            self.rows[row][3 * left : 3 * right] = bytes(color) * (right - left)

    def hexagon(self, cell, color):
        (x, y), reach = self.pixel_of(cell), self.scale / math.sqrt(3)
        for row in self.rows_near(y, reach):
            half = min(self.scale / 2, (reach - abs(row - y)) * math.sqrt(3)) + 0.5
            self.fill(row, x - half, x + half, color)

    def dot(self, x, y, radius, color):
        """Always fills the pixel that (x, y) is in, given a radius of half a pixel or more."""
        for row in self.rows_near(y, radius):
            down = abs(row - y)
            half = math.sqrt(max(radius**2 - down**2, 0))
            if down <= 0.5 and half < HALF_A_PIXEL:
                half = HALF_A_PIXEL
            self.fill(row, x - half, x + half, color)

    def spoke(self, cell, neighbor, width, color, gap=0):
        """Draws from a cell's middle to its edge, but for a `gap` at the start, as a part of that.
        The neighbor draws the other half. The dots are at most a pixel apart, so they touch."""
        (x, y), (far_x, far_y) = self.pixel_of(cell), self.pixel_of(neighbor)
        steps = math.ceil(self.scale / 2)
        radius = max(width * self.scale / 2, 0.6)
        for step in range(round(gap * steps), steps + 1):
            part = step / steps / 2
            self.dot(x + (far_x - x) * part, y + (far_y - y) * part, radius, color)

    def save(self, path):
        def chunk(body):
            return struct.pack(">I", len(body) - 4) + body + struct.pack(">I", zlib.crc32(body))

        header = struct.pack(">IIBBBBB", self.width, self.height, 8, 2, 0, 0, 0)
        pixels = zlib.compress(b"".join(b"\0" + row for row in self.rows))
        with open(path, "wb") as file:
            file.write(b"\x89PNG\r\n\x1a\n")
            file.write(chunk(b"IHDR" + header) + chunk(b"IDAT" + pixels) + chunk(b"IEND"))


class TilePicture(Picture):
    """A picture with the patch `middle` at its middle, and `scale` pixels between tiles. Rows of
    patches are at an angle to those of cells, so the tiles are turned to keep north up."""

    def __init__(self, width, height, middle, scale, zoom):
        super().__init__(width, height, middle, scale)
        self.zoom, self.steep_rise = zoom, 600 << zoom

    @staticmethod
    def turned(q, r):
        """Returns how far east and south these steps lead. Patches are 13 cells apart."""
        q, r = client.center((q, r))
        return (q + r / 2) / 13, r * math.sqrt(3) / 2 / 13

    def pixel_of(self, tile):
        n = 1 << self.zoom
        x, y = self.turned(*((at * n - middle + (n - 1) / 2) / n
                             for at, middle in zip(tile, self.middle)))
        return self.width / 2 + x * self.scale, self.height / 2 + y * self.scale

    def hexagon(self, tile, color):
        """Fills what's between each of the three pairs of opposite sides."""
        (x, y), half = self.pixel_of(tile), self.scale / 2 + 0.25
        facings = [self.turned(*way) for way in client.DIRECTIONS[:3]]
        for row in self.rows_near(y, half * 2 / math.sqrt(3)):
            spans = [sorted((side - south * (row - y)) / east for side in (-half, half))
                     for east, south in facings]
            lefts, rights = zip(*spans)
            self.fill(row, x + max(lefts), x + min(rights), color)


def visible_sheets(picture):
    """Lists sheets that have all the tiles in view. Sheets fit together just as patches do."""
    a, b = (coordinate >> picture.zoom for coordinate in picture.middle)
    margin = 9 * picture.scale
    reach = int(math.hypot(picture.width, picture.height) / picture.scale / 22) + 2
    last = (2**31 >> picture.zoom) - 1
    sheets = set()
    for place in itertools.product(range(-reach, reach + 1), repeat=2):
        q, r = client.center(place)
        x, y = picture.pixel_of((a + q, b + r))
        if -margin < x < picture.width + margin and -margin < y < picture.height + margin:
            # A sheet that's moved back onto the map keeps all of its tiles that were on it.
            sheets.add(tuple(max(-last - 1, min(at, last)) for at in (a + q, b + r)))
    return sorted(sheets)


def visible_patches(picture, middle):
    margin = 9 * picture.scale
    reach = int(math.hypot(picture.width, picture.height) / picture.scale / 22) + 2
    patches = []
    for q in range(middle[0] - reach, middle[0] + reach + 1):
        for r in range(middle[1] - reach, middle[1] + reach + 1):
            x, y = picture.pixel_of(client.center((q, r)))
            if -margin < x < picture.width + margin and -margin < y < picture.height + margin:
                patches.append((q, r))
    return [patch for patch in patches if client.is_on_map(patch)]


def draw_terrain(picture, cells):
    for (q, r), cell in cells.items():
        # The light comes from the north-west.
        rise = max(cell.height, 0) - max(cells.get((q, r - 1), cell).height, 0)
        light = 1 + 0.25 * math.tanh(rise / picture.steep_rise)
        picture.hexagon((q, r), [min(int(c * light), 255) for c in TERRAIN_COLORS[cell.terrain]])


def draw_links(picture, cells):
    for at, cell in cells.items():
        for neighbor in cell.inflows + cell.outflows:
            picture.spoke(at, neighbor, 0.12 + cell.river_width / 90, RIVER_COLOR)
    for at, cell in cells.items():
        for neighbor in cell.roads:
            picture.spoke(at, neighbor, 0.3, ROAD_COLOR)
    for at, cell in cells.items():
        for neighbor in cell.supply:
            picture.spoke(at, neighbor, 0.12, SUPPLY_COLOR)


def draw_sites(picture, cells):
    for at, cell in cells.items():
        if cell.site:
            mark = SITE_MARKS.get(cell.site, LANDMARK_MARK)
            radius = mark.radius_on_cell * picture.scale
            picture.dot(*picture.pixel_of(at), radius + 1.5, OUTLINE_COLOR)
            picture.dot(*picture.pixel_of(at), radius, mark.color)


def river_width(source, target):
    """A tile only gives its largest river's width, so where several leave, the next one's helps."""
    if len(source.outflows) > 1 and target.river_width:
        return min(source.river_width, target.river_width)
    return source.river_width


def draw_tile_links(picture, tiles):
    """Nearly every tile may have a road and a stream, so only large rivers are bold."""
    rivers = []
    for at, tile in tiles.items():
        for neighbor in tile.roads:
            picture.spoke(at, neighbor, 0.06, ROAD_COLOR)
        rivers += [(river_width(tile, tiles.get(to, tile)), at, to) for to in tile.outflows]
        rivers += [(river_width(tiles.get(up, tile), tile), at, up) for up in tile.inflows]

    # The wider the view, the larger a river has to be to stand out.
    large = 35 + 8 * picture.zoom
    for meters, at, neighbor in sorted(rivers):
        if meters < large:
            picture.spoke(at, neighbor, meters / 350, RIVER_COLOR)
        else:
            width = max(min(meters / 180, 0.6), 2.5 / picture.scale)
            picture.spoke(at, neighbor, width, LARGE_RIVER_COLOR)

    # Supply routes are dashed, so that the road or river shows between the dashes. At a small
    # scale a dash is just a dot, or it would run into the next.
    gap = 0.7 if picture.scale >= 5 else 1
    for at, tile in tiles.items():
        for neighbor in tile.supply:
            picture.spoke(at, neighbor, 0.06, SUPPLY_COLOR, gap)


def draw_tile_sites(picture, tiles):
    """Leaves out a site whose mark would be a speck. A landmark's is large at any scale."""
    for at, tile in tiles.items():
        mark = SITE_MARKS.get(tile.site)
        if mark and (radius := mark.radius_on_tile * picture.scale) >= 1.5:
            picture.dot(*picture.pixel_of(at), radius + 0.8, OUTLINE_COLOR)
            picture.dot(*picture.pixel_of(at), radius, mark.color)

    # The rings go first, so that none covers the landmark on the next tile.
    landmarks = [at for at, tile in tiles.items() if tile.site in client.LANDMARKS]
    radius, fill = max(LANDMARK_MARK.radius_on_tile * picture.scale, 3), LANDMARK_MARK.color
    for ring, color in [(6, fill), (4, (255, 255, 255)), (2, OUTLINE_COLOR), (0, fill)]:
        for at in landmarks:
            picture.dot(*picture.pixel_of(at), radius + ring, color)


def draw_view(address, seed, patch, scale, zoom=None, size=(1600, 1100)):
    """Returns a picture of cells, or given a zoom, of tiles."""
    if zoom is None:
        picture = Picture(*size, client.center(patch), scale)
        positions, layers = visible_patches(picture, patch), [draw_links, draw_sites]
    else:
        picture = TilePicture(*size, patch, scale, zoom)
        positions, layers = visible_sheets(picture), [draw_tile_links, draw_tile_sites]

    cells = {}
    for reply in client.fetch(address, seed, positions, zoom=zoom, names=False).values():
        cells.update(client.decode(reply))
    for draw_layer in [draw_terrain, *layers]:
        draw_layer(picture, cells)
    return picture


def main():
    parser = argparse.ArgumentParser(description=__doc__)
    parser.add_argument("server", help="HOST:PORT")
    parser.add_argument("out", help="the PNG file to write")
    parser.add_argument("--seed", type=int, default=7)
    parser.add_argument("--patch", type=int, nargs=2, default=[0, 0], help="the one in the middle")
    parser.add_argument("--scale", type=float, help="pixels between cells (8) or tiles (16)")
    parser.add_argument("--zoom", type=int, choices=range(5), help="draw tiles in place of cells")
    options = parser.parse_args()

    host, port = options.server.rsplit(":", 1)
    scale = options.scale or (8 if options.zoom is None else 16)
    try:
        picture = draw_view((host, int(port)), options.seed, options.patch, scale, options.zoom)
    except TimeoutError as error:
        sys.exit(f"draw.py: {options.server}: {error}")
    picture.save(options.out)


if __name__ == "__main__":
    main()
