#!/usr/bin/env python3
"""Draws part of a world as a PNG picture, from the patches or sheets that a server sends."""

import argparse
import itertools
import math
import struct
import sys
import zlib
from collections import namedtuple

import client

TERRAIN_COLORS = {
    "deep_sea": (52, 92, 140), "shallows": (92, 144, 186), "lake": (70, 132, 200),
    "marsh": (118, 156, 132), "grass": (164, 190, 116), "farmland": (222, 204, 112),
    "forest": (92, 144, 88), "desert": (226, 208, 160), "hills": (168, 156, 112),
    "mountain": (138, 126, 116), "snow": (238, 238, 242),
}
RIVER_COLOR = (58, 120, 200)
LARGE_RIVER_COLOR = (24, 78, 176)
ROAD_COLOR = (104, 70, 40)
SUPPLY_COLOR = (255, 150, 40)
SETTLEMENT_COLOR = (250, 244, 226)
OUTLINE_COLOR = (30, 24, 20)

# The radii are parts of the scale. Most tiles can have a site, so their marks are small.
Mark = namedtuple("Mark", "color radius_on_cell radius_on_tile")
SITE_MARKS = {
    "village": Mark(SETTLEMENT_COLOR, 0.35, 0.06),
    "town": Mark(SETTLEMENT_COLOR, 0.55, 0.1),
    "city": Mark(SETTLEMENT_COLOR, 0.85, 0.19),
    "fort": Mark((70, 70, 80), 0.45, 0.1),
}
LANDMARK_MARK = Mark((214, 60, 214), 0.6, 0.36)

# This is a little over, so that rounding can't lose a pixel between two dots.
HALF_A_PIXEL = 0.501

# A patch or a sheet can show in a picture if its center is within this many steps of it: 7 to its
# rim, and 2 more for the widest river or mark that's drawn there.
VIEW_MARGIN = 9

# Rows of patches, or of sheets, are a little over this many steps apart.
ROW_SPACING = 11


def plus(a, b):
    return a[0] + b[0], a[1] + b[1]


class Picture:
    """A picture with the patch `middle` at its middle, and `scale` pixels to a step. Each kind of
    picture says where its hexes lie, what to ask the server for, and how links and sites look."""

    def __init__(self, width, height, middle, scale):
        self.width, self.height, self.middle, self.scale = width, height, middle, scale
        self.rows = [bytearray(3 * width) for _ in range(height)]

    def places_in_view(self, home):
        """Lists the patches in view, counting from one whose center is the hex `home`, which is at
        the picture's middle. Sheets fit together just as patches do, so it serves for them too."""
        steps_to_corner = math.hypot(self.width, self.height) / self.scale / 2
        reach = int(steps_to_corner / ROW_SPACING) + 2  # The 2 is for the margin and for rounding.
        margin, places = VIEW_MARGIN * self.scale, []
        for place in itertools.product(range(-reach, reach + 1), repeat=2):
            x, y = self.pixel_of(plus(home, client.center(place)))
            if -margin < x < self.width + margin and -margin < y < self.height + margin:
                places.append(place)
        return places

    def draw(self, cells):
        self.draw_terrain(cells)
        self.draw_links(cells)
        self.draw_sites(cells)

    def draw_terrain(self, cells):
        for (q, r), cell in cells.items():
            # The light comes from the north-west.
            rise = max(cell.height, 0) - max(cells.get((q, r - 1), cell).height, 0)
            light = 1 + 0.25 * math.tanh(rise / self.steep_rise)
            self.hexagon((q, r), [min(int(c * light), 255) for c in TERRAIN_COLORS[cell.terrain]])

    def rows_near(self, y, reach):
        return range(max(math.ceil(y - reach), 0), min(math.floor(y + reach) + 1, self.height))

    def fill(self, row, left, right, color):
        left, right = max(round(left), 0), min(round(right), self.width)
        if left < right:
            self.rows[row][3 * left : 3 * right] = bytes(color) * (right - left)

    def dot(self, x, y, radius, color):
        """Always fills the pixel that (x, y) is in, given a radius of half a pixel or more."""
        for row in self.rows_near(y, radius):
            down = abs(row - y)
            half = math.sqrt(max(radius**2 - down**2, 0))
            if down <= 0.5 and half < HALF_A_PIXEL:
                half = HALF_A_PIXEL
            self.fill(row, x - half, x + half, color)

    def spoke(self, cell, neighbor, width, color, gap=0):
        """Draws from a cell's middle to its edge, but for a `gap` at the start, as a part of that.
        The neighbor draws the other half. The dots are at most a pixel apart, so they touch."""
        (x, y), (far_x, far_y) = self.pixel_of(cell), self.pixel_of(neighbor)
        steps = math.ceil(self.scale / 2)
        radius = max(width * self.scale / 2, 0.6)
        for step in range(round(gap * steps), steps + 1):
            part = step / steps / 2
            self.dot(x + (far_x - x) * part, y + (far_y - y) * part, radius, color)

    def save(self, path):
        def chunk(body):
            return struct.pack(">I", len(body) - 4) + body + struct.pack(">I", zlib.crc32(body))

        header = struct.pack(">IIBBBBB", self.width, self.height, 8, 2, 0, 0, 0)
        pixels = zlib.compress(b"".join(b"\0" + row for row in self.rows))
        with open(path, "wb") as file:
            file.write(b"\x89PNG\r\n\x1a\n")
            file.write(chunk(b"IHDR" + header) + chunk(b"IDAT" + pixels) + chunk(b"IEND"))


class CellPicture(Picture):
    """A picture of patches, in which a step is from one cell to the next."""

    steep_rise = 200  # in meters, from one cell to the next

    def __init__(self, width, height, middle, scale):
        super().__init__(width, height, middle, scale)
        self.middle_cell = client.center(middle)

    def positions_to_fetch(self):
        """Lists the patches that are in view and on the map."""
        patches = [plus(self.middle, place) for place in self.places_in_view(self.middle_cell)]
        return [patch for patch in patches if client.is_on_map(patch)]

    def pixel_of(self, cell):
        q, r = cell[0] - self.middle_cell[0], cell[1] - self.middle_cell[1]
        return (self.width / 2 + (q + r / 2) * self.scale,
                self.height / 2 + r * self.scale * math.sqrt(3) / 2)

    def hexagon(self, cell, color):
        (x, y), reach = self.pixel_of(cell), self.scale / math.sqrt(3)
        for row in self.rows_near(y, reach):
            half = min(self.scale / 2, (reach - abs(row - y)) * math.sqrt(3)) + 0.5
            self.fill(row, x - half, x + half, color)

    def draw_links(self, cells):
        for at, cell in cells.items():
            for neighbor in cell.inflows + cell.outflows:
                self.spoke(at, neighbor, 0.12 + cell.river_width / 90, RIVER_COLOR)
        for at, cell in cells.items():
            for neighbor in cell.roads:
                self.spoke(at, neighbor, 0.3, ROAD_COLOR)
        for at, cell in cells.items():
            for neighbor in cell.supply:
                self.spoke(at, neighbor, 0.12, SUPPLY_COLOR)

    def draw_sites(self, cells):
        for at, cell in cells.items():
            if cell.site:
                mark = SITE_MARKS.get(cell.site, LANDMARK_MARK)
                radius = mark.radius_on_cell * self.scale
                self.dot(*self.pixel_of(at), radius + 1.5, OUTLINE_COLOR)
                self.dot(*self.pixel_of(at), radius, mark.color)


class TilePicture(Picture):
    """A picture of sheets, in which a step is from one tile to the next. Rows of patches are at an
    angle to those of cells, so the tiles are turned to keep north up."""

    def __init__(self, width, height, middle, scale, zoom):
        super().__init__(width, height, middle, scale)
        self.zoom, self.steep_rise = zoom, 600 << zoom

    def positions_to_fetch(self):
        """Lists sheets that have all the tiles in view."""
        home = [coordinate >> self.zoom for coordinate in self.middle]
        sheets = [plus(home, client.center(place)) for place in self.places_in_view(home)]

        # A sheet that's moved back onto the map keeps all of its tiles that were on it.
        last = (2**31 >> self.zoom) - 1
        return sorted({tuple(max(-last - 1, min(at, last)) for at in sheet) for sheet in sheets})

    @staticmethod
    def turned(q, r):
        """Returns how far east and south these steps lead. Patches are 13 cells apart."""
        q, r = client.center((q, r))
        return (q + r / 2) / 13, r * math.sqrt(3) / 2 / 13

    def pixel_of(self, tile):
        n = 1 << self.zoom
        x, y = self.turned(*((at * n - middle + (n - 1) / 2) / n
                             for at, middle in zip(tile, self.middle)))
        return self.width / 2 + x * self.scale, self.height / 2 + y * self.scale

    def hexagon(self, tile, color):
        """Fills what's between each of the three pairs of opposite sides."""
        (x, y), half = self.pixel_of(tile), self.scale / 2 + 0.25
        facings = [self.turned(*way) for way in client.DIRECTIONS[:3]]
        for row in self.rows_near(y, half * 2 / math.sqrt(3)):
            spans = [sorted((side - south * (row - y)) / east for side in (-half, half))
                     for east, south in facings]
            lefts, rights = zip(*spans)
            self.fill(row, x + max(lefts), x + min(rights), color)

    def draw_links(self, tiles):
        """Nearly every tile may have a road and a stream, so only large rivers are bold."""
        rivers = []
        for at, tile in tiles.items():
            for neighbor in tile.roads:
                self.spoke(at, neighbor, 0.06, ROAD_COLOR)
            rivers += [(river_width(tile, tiles.get(to, tile)), at, to) for to in tile.outflows]
            rivers += [(river_width(tiles.get(up, tile), tile), at, up) for up in tile.inflows]

        # The wider the view, the larger a river has to be to stand out.
        large = 35 + 8 * self.zoom
        for meters, at, neighbor in sorted(rivers):
            if meters < large:
                self.spoke(at, neighbor, meters / 350, RIVER_COLOR)
            else:
                width = max(min(meters / 180, 0.6), 2.5 / self.scale)
                self.spoke(at, neighbor, width, LARGE_RIVER_COLOR)

        # Supply routes are dashed, so that the road or river shows between the dashes. At a small
        # scale a dash is just a dot, or it would run into the next.
        gap = 0.7 if self.scale >= 5 else 1
        for at, tile in tiles.items():
            for neighbor in tile.supply:
                self.spoke(at, neighbor, 0.06, SUPPLY_COLOR, gap)

    def draw_sites(self, tiles):
        """Leaves out a site whose mark would be a speck. A landmark's is large at any scale."""
        for at, tile in tiles.items():
            mark = SITE_MARKS.get(tile.site)
            if mark and (radius := mark.radius_on_tile * self.scale) >= 1.5:
                self.dot(*self.pixel_of(at), radius + 0.8, OUTLINE_COLOR)
                self.dot(*self.pixel_of(at), radius, mark.color)

        # The rings go first, so that none covers the landmark on the next tile.
        landmarks = [at for at, tile in tiles.items() if tile.site in client.LANDMARKS]
        radius, fill = max(LANDMARK_MARK.radius_on_tile * self.scale, 3), LANDMARK_MARK.color
        for ring, color in [(6, fill), (4, (255, 255, 255)), (2, OUTLINE_COLOR), (0, fill)]:
            for at in landmarks:
                self.dot(*self.pixel_of(at), radius + ring, color)


def river_width(source, target):
    """A tile only gives its largest river's width, so where several leave, the next one's helps."""
    if len(source.outflows) > 1 and target.river_width:
        return min(source.river_width, target.river_width)
    return source.river_width


def blank_picture(width, height, middle, scale, zoom=None):
    """Returns a picture for cells, or given a zoom, for tiles."""
    if zoom is None:
        return CellPicture(width, height, middle, scale)
    return TilePicture(width, height, middle, scale, zoom)


def draw_view(address, seed, patch, scale, zoom=None, size=(1600, 1100)):
    picture, cells = blank_picture(*size, patch, scale, zoom), {}
    replies = client.fetch(address, seed, picture.positions_to_fetch(), zoom=zoom, names=False)
    for reply in replies.values():
        cells.update(client.decode(reply))
    picture.draw(cells)
    return picture


def main():
    parser = argparse.ArgumentParser(description=__doc__)
    parser.add_argument("server", help="HOST:PORT")
    parser.add_argument("out", help="the PNG file to write")
    parser.add_argument("--seed", type=int, default=7)
    parser.add_argument("--patch", type=int, nargs=2, default=[0, 0], help="the one in the middle")
    parser.add_argument("--scale", type=float, help="pixels between cells (8) or tiles (16)")
    parser.add_argument("--zoom", type=int, choices=range(5), help="draw tiles in place of cells")
    options = parser.parse_args()

    host, port = options.server.rsplit(":", 1)
    scale = options.scale or (8 if options.zoom is None else 16)
    try:
        picture = draw_view((host, int(port)), options.seed, options.patch, scale, options.zoom)
    except TimeoutError as error:
        sys.exit(f"draw.py: {options.server}: {error}")
    picture.save(options.out)


if __name__ == "__main__":
    main()
