#!/usr/bin/env python3
"""Draws part of a world as a PNG picture, from the patches that a running server sends."""

import argparse
import math
import struct
import zlib

import client

TERRAIN_COLORS = {
    "deep_sea": (52, 92, 140), "shallows": (92, 144, 186), "lake": (70, 132, 200),
    "marsh": (118, 156, 132), "grass": (164, 190, 116), "farmland": (222, 204, 112),
    "forest": (92, 144, 88), "desert": (226, 208, 160), "hills": (168, 156, 112),
    "mountain": (138, 126, 116), "snow": (238, 238, 242),
}
RIVER_COLOR = (58, 120, 200)
SITE_MARKS = {
    "village": (0.35, (250, 244, 226)), "town": (0.55, (250, 244, 226)),
    "city": (0.85, (250, 244, 226)), "fort": (0.45, (70, 70, 80)),
}
ROAD_COLOR = (104, 70, 40)
SUPPLY_COLOR = (255, 150, 40)
LANDMARK_MARK = (0.6, (214, 60, 214))


class Picture:
    """A picture with the cell `middle` at its middle, and `scale` pixels between cells."""

    def __init__(self, width, height, middle, scale):
        self.width, self.height, self.middle, self.scale = width, height, middle, scale
        self.rows = [bytearray(3 * width) for _ in range(height)]

    def pixel_of(self, cell):
        q, r = cell[0] - self.middle[0], cell[1] - self.middle[1]
        return (self.width / 2 + (q + r / 2) * self.scale,
                self.height / 2 + r * self.scale * math.sqrt(3) / 2)

    def shape(self, x, y, reach, half_width, color):
        """Fills the rows within `reach` of y, each as far from x as `half_width` says."""
        for row in range(max(math.ceil(y - reach), 0), min(math.floor(y + reach) + 1, self.height)):
            half = half_width(abs(row - y))
            left, right = max(round(x - half), 0), min(round(x + half), self.width)
            if left < right:
                self.rows[row][3 * left : 3 * right] = bytes(color) * (right - left)

    def hexagon(self, cell, color):
        reach = self.scale / math.sqrt(3)
        half_width = lambda down: min(self.scale / 2, (reach - down) * math.sqrt(3)) + 0.5
        self.shape(*self.pixel_of(cell), reach, half_width, color)

    def dot(self, x, y, radius, color):
        self.shape(x, y, radius, lambda down: math.sqrt(max(radius**2 - down**2, 0)), color)

    def spoke(self, cell, neighbor, width, color):
        """Draws from a cell's middle to its edge. The neighbor draws the other half."""
        (x, y), (far_x, far_y) = self.pixel_of(cell), self.pixel_of(neighbor)
        steps = math.ceil(self.scale / 2)
        for step in range(steps + 1):
            part = step / steps / 2
            radius = max(width * self.scale / 2, 0.6)
            self.dot(x + (far_x - x) * part, y + (far_y - y) * part, radius, color)

    def save(self, path):
        def chunk(body):
            return struct.pack(">I", len(body) - 4) + body + struct.pack(">I", zlib.crc32(body))

        header = struct.pack(">IIBBBBB", self.width, self.height, 8, 2, 0, 0, 0)
        pixels = zlib.compress(b"".join(b"\0" + row for row in self.rows))
        with open(path, "wb") as file:
            file.write(b"\x89PNG\r\n\x1a\n")
            file.write(chunk(b"IHDR" + header) + chunk(b"IDAT" + pixels) + chunk(b"IEND"))


def visible_patches(picture, middle):
    margin = 9 * picture.scale
    reach = int(math.hypot(picture.width, picture.height) / picture.scale / 22) + 2
    patches = []
    for q in range(middle[0] - reach, middle[0] + reach + 1):
        for r in range(middle[1] - reach, middle[1] + reach + 1):
            x, y = picture.pixel_of(client.center((q, r)))
            if -margin < x < picture.width + margin and -margin < y < picture.height + margin:
                patches.append((q, r))
    return [patch for patch in patches if client.is_on_map(patch)]


def draw_terrain(picture, cells):
    for (q, r), cell in cells.items():
        # The light comes from the north-west.
        rise = max(cell.height, 0) - max(cells.get((q, r - 1), cell).height, 0)
        light = 1 + 0.25 * math.tanh(rise / 200)
        picture.hexagon((q, r), [min(int(c * light), 255) for c in TERRAIN_COLORS[cell.terrain]])


def draw_links(picture, cells):
    for at, cell in cells.items():
        for neighbor in cell.inflows + cell.outflows:
            picture.spoke(at, neighbor, 0.12 + cell.river_width / 90, RIVER_COLOR)
    for at, cell in cells.items():
        for neighbor in cell.roads:
            picture.spoke(at, neighbor, 0.3, ROAD_COLOR)
    for at, cell in cells.items():
        for neighbor in cell.supply:
            picture.spoke(at, neighbor, 0.12, SUPPLY_COLOR)


def draw_sites(picture, cells):
    for at, cell in cells.items():
        if cell.site:
            size, color = SITE_MARKS.get(cell.site, LANDMARK_MARK)
            picture.dot(*picture.pixel_of(at), size * picture.scale + 1.5, (30, 24, 20))
            picture.dot(*picture.pixel_of(at), size * picture.scale, color)


def main():
    parser = argparse.ArgumentParser(description=__doc__)
    parser.add_argument("server", help="HOST:PORT")
    parser.add_argument("out", help="the PNG file to write")
    parser.add_argument("--seed", type=int, default=7)
    parser.add_argument("--patch", type=int, nargs=2, default=[0, 0], help="the one in the middle")
    parser.add_argument("--scale", type=float, default=8, help="pixels from one cell to the next")
    options = parser.parse_args()

    host, port = options.server.rsplit(":", 1)
    picture = Picture(1600, 1100, client.center(options.patch), options.scale)
    patches = visible_patches(picture, options.patch)
    cells = {}
    for reply in client.fetch((host, int(port)), options.seed, patches).values():
        cells.update(client.decode(reply))

    draw_terrain(picture, cells)
    draw_links(picture, cells)
    draw_sites(picture, cells)
    picture.save(options.out)


if __name__ == "__main__":
    main()
