#!/usr/bin/env -S python3 -B
"""Tests what editor/draw.py's pictures show, by calling its functions and reading the pixels back.
A test that runs it as a command goes in draw_command.py."""

import itertools
import math
import random

from support import ADDRESS, EXAMPLE_PINS, client, draw, run_tests, server

WIDTH, HEIGHT = 400, 300
BLANK = (0, 0, 0)
RIVERS = [draw.RIVER_COLOR, draw.LARGE_RIVER_COLOR]
SITES = [draw.OUTLINE_COLOR, *(mark.color for mark in draw.SITE_MARKS.values())]
MARKS = SITES + [draw.LANDMARK_MARK.color, (255, 255, 255)]
chance = random.Random(1)


def test_a_picture_shows_all_of_the_map_that_is_in_view_and_no_more():
    def in_view(middle):
        return draw.CellPicture(400, 300, middle, 8).positions_to_fetch()

    first, last = -(2**31), 2**31 - 1
    for q, r in itertools.product([first, first + 1, 0, last - 1, last], repeat=2):
        around = [(q + east, r + south) for east, south in in_view((0, 0))]
        on_map = [patch for patch in around if first <= min(patch) and max(patch) <= last]
        assert (q, r) in on_map and in_view((q, r)) == on_map, (q, r)


def test_the_sheets_of_a_picture_have_every_tile_that_is_in_view():
    ends = [-(2**31), -(2**31) + 70, -1, 2**31 - 3, 2**31 - 1]
    for zoom, q, r in itertools.product(range(5), ends, ends):
        picture = draw.TilePicture(300, 200, (q, r), 8, zoom)
        sheets = picture.positions_to_fetch()
        assert all(client.is_on_map(sheet) for sheet in sheets), (zoom, q, r)
        fetched = {(a + east, b + south) for a, b in sheets for east, south in client.OFFSETS}
        for east, south in itertools.product(range(-30, 31), repeat=2):
            tile = (q >> zoom) + east, (r >> zoom) + south
            x, y = picture.pixel_of(tile)
            if -8 < x < 308 and -8 < y < 208 and client.is_on_map(tile, zoom):
                assert tile in fetched, (zoom, q, r, tile)


def test_a_tile_is_drawn_where_its_patches_are_in_a_picture_of_cells():
    for zoom, middle in itertools.product(range(5), [(-1, 4), (2**31 - 1, -(2**31))]):
        n = 2**zoom
        tiles = draw.TilePicture(400, 300, middle, 20, zoom)
        cells = draw.CellPicture(400, 300, middle, 20 / 13 / n)
        home = middle[0] // n, middle[1] // n
        for a, b in client.neighbors(home, 63):
            patches = itertools.product(range(a * n, a * n + n), range(b * n, b * n + n))
            pixels = [cells.pixel_of(client.center(patch)) for patch in patches]
            mean = [sum(axis) / n**2 for axis in zip(*pixels)]
            assert math.dist(tiles.pixel_of((a, b)), mean) < 1e-6, (zoom, a, b)
            assert math.isclose(math.dist(tiles.pixel_of((a, b)), tiles.pixel_of(home)), 20)


def pixels_of(zoom, scale, patch=(-1, 4)):
    rows = draw.draw_view(ADDRESS, 10, patch, scale, zoom, (WIDTH, HEIGHT)).rows
    return {(x, y): tuple(rows[y][3 * x : 3 * x + 3]) for x in range(WIDTH) for y in range(HEIGHT)}


def where(pixels, *colors):
    return {at for at, color in pixels.items() if color in colors}


def landmarks(pixels):
    """Returns the middle of each solid spot of the landmarks' color, from north to south."""
    left, middles = where(pixels, draw.LANDMARK_MARK.color), []
    while left:
        spot = [left.pop()]
        for x, y in spot:
            touching = left & {(x + east, y + south) for east in (-1, 0, 1) for south in (-1, 0, 1)}
            left -= touching
            spot += touching
        xs, ys = zip(*spot)
        if len(spot) >= max(20, (max(xs) - min(xs)) * (max(ys) - min(ys)) * 0.7):
            middles.append((sum(xs) / len(spot), sum(ys) / len(spot)))
    return sorted(middles, key=lambda middle: middle[1])


def runs_east(picture, west, east, color):
    """Says whether one row of pixels has the color all the way between two cells of a row."""
    (left, y), (right, _) = picture.pixel_of(west), picture.pixel_of(east)
    left, right = math.ceil(left), math.floor(right)
    stretch = bytes(color) * (right - left)
    return picture.rows[round(y)][3 * left : 3 * right] == stretch


def test_routes_that_run_east_and_west_are_drawn():
    for scale in (8, 6, 7.5, 10):
        picture = draw.draw_view(ADDRESS, 10, (-1, 4), scale)
        assert runs_east(picture, (14, 74), (23, 74), draw.SUPPLY_COLOR), scale
        assert runs_east(picture, (-42, 44), (-40, 44), draw.RIVER_COLOR), scale
    picture = draw.draw_view(ADDRESS, 10, (-1, 4), 4)
    assert runs_east(picture, (-122, 135), (-109, 135), draw.ROAD_COLOR)


def pixel_under(picture, at):
    x, y = picture.pixel_of(at)
    return math.floor(x), round(y)


def color_of(picture, pixel):
    x, y = pixel
    return tuple(picture.rows[y][3 * x : 3 * x + 3])


def is_unbroken(picture, start, end, colors):
    """Says whether touching pixels of these colors lead straight from one place to the other."""
    ends = picture.pixel_of(start), picture.pixel_of(end)
    (x, y), (far_x, far_y) = ends

    def is_on_line(pixel):
        east, south = pixel[0] + 0.5 - x, pixel[1] - y
        aside = abs(east * (far_y - y) - south * (far_x - x)) / picture.scale
        is_near = all(math.dist(pixel, at) < picture.scale + 2 for at in ends)
        return aside < 1 and is_near and color_of(picture, pixel) in colors

    line = list(filter(is_on_line, [pixel_under(picture, start)]))
    for column, row in line:
        around = itertools.product(range(column - 1, column + 2), range(row - 1, row + 2))
        line += [pixel for pixel in around if pixel not in line and is_on_line(pixel)]
    return pixel_under(picture, end) in line


def has_dash(picture, start, end, colors):
    halfway = [(near + far) / 2 for near, far in zip(start, end)]
    return color_of(picture, pixel_under(picture, halfway)) in colors


def lone_step(scale, zoom, way, leaves, enters, meters):
    """Draws one step on a blank picture, at any offset from the pixels. Returns its ends too."""
    size = math.ceil(2 * scale) + chance.randrange(10, 20)
    q, r = [chance.choice([0, chance.random() / scale]) for _ in range(2)]
    # The offset is in steps. Between cells, that's a smaller part of a patch: this undoes `center`.
    middle = ((8 * q - 7 * r) / 169, (7 * q + 15 * r) / 169) if zoom is None else (q, r)
    bare = client.Cell(0, "grass", None, [], [], [], [], meters, None)
    ends = {(0, 0): bare._replace(**{leaves: [way]}), way: bare._replace(**{enters: [(0, 0)]})}
    picture = draw.blank_picture(size, size, middle, scale, zoom)
    picture.draw_links(ends)
    return picture, *ends


def test_any_step_is_an_unbroken_line_or_has_its_dash():
    scales = [*range(2, 21), 40, 100] + [2 * 10 ** chance.random() for _ in range(150)]
    for scale, zoom, way in itertools.product(scales, (None, 0), client.DIRECTIONS):
        where = scale, zoom, way
        for meters in (1, chance.randrange(2, 256)):
            river = lone_step(*where, "outflows", "inflows", meters)
            assert is_unbroken(*river, RIVERS), (where, meters)
        assert is_unbroken(*lone_step(*where, "roads", "roads", 0), [draw.ROAD_COLOR]), where

        picture, *ends = lone_step(*where, "supply", "supply", 0)
        if zoom is None:
            assert is_unbroken(picture, *ends, [draw.SUPPLY_COLOR]), where
        else:
            assert has_dash(picture, *ends, [draw.SUPPLY_COLOR]), where
            # At less than 3 pixels to a step, a dash can share a pixel with a tile's middle.
            middles = {color_of(picture, pixel_under(picture, end)) for end in ends}
            assert scale < 3 or middles == {BLANK}, where


def test_a_picture_shows_every_step_that_its_replies_have():
    for zoom, scale in itertools.product((None, 0, 1), (2, 2.7, 4, 7.5, 16)):
        size = round(30 * scale)
        picture = draw.draw_view(ADDRESS, 10, (-1, 4), scale, zoom, (size, size))
        replies = client.fetch(ADDRESS, 10, picture.positions_to_fetch(), zoom=zoom).values()
        cells = {at: cell for reply in replies for at, cell in client.decode(reply).items()}

        def steps(layer):
            found = [(at, to) for at, cell in cells.items() for to in getattr(cell, layer)]
            return [step for step in found
                    if all(4 < xy < size - 4 for end in step for xy in picture.pixel_of(end))]

        # Rivers lie under roads between cells, and over them between tiles.
        top = [draw.SUPPLY_COLOR, *MARKS]
        rivers = RIVERS + top + ([draw.ROAD_COLOR] if zoom is None else [])
        roads = [draw.ROAD_COLOR] + top + ([] if zoom is None else RIVERS)
        for layer, is_shown, colors in [("outflows", is_unbroken, rivers),
                                        ("roads", is_unbroken, roads),
                                        ("supply", is_unbroken if zoom is None else has_dash, top)]:
            shown = [is_shown(picture, *step, colors) for step in steps(layer)]
            assert shown and all(shown), (zoom, scale, layer, shown.count(False), len(shown))


def test_landmarks_lie_as_they_do_in_a_picture_of_cells():
    for zoom, scale in [(0, 8), (0, 16), (2, 8), (2, 16)]:
        mine, castle, tower = landmarks(pixels_of(zoom, scale))
        assert mine[0] > castle[0] and mine[1] < castle[1], (zoom, scale)
        assert tower[1] - castle[1] > abs(tower[0] - castle[0]), (zoom, scale)


def test_landmarks_on_neighboring_tiles_can_both_be_seen():
    for scale in (8, 16, 40):
        assert len(landmarks(pixels_of(4, scale))) == 2, scale
    assert len(where(pixels_of(4, 2), draw.LANDMARK_MARK.color)) > 60


def test_marks_leave_the_land_in_view_and_large_rivers_stand_out():
    for zoom, scale in [(0, 16), (1, 16), (2, 8), (2, 16), (2, 40)]:
        pixels = pixels_of(zoom, scale)
        marks = where(pixels, *SITES)
        assert 0 < len(marks) < len(pixels) / 15, (zoom, scale, len(marks))
        for color in (draw.RIVER_COLOR, draw.LARGE_RIVER_COLOR, draw.ROAD_COLOR, draw.SUPPLY_COLOR):
            assert 0 < len(where(pixels, color)) < len(pixels) / 5, (zoom, scale, color)
        assert not where(pixels, BLANK), (zoom, scale)


def test_what_is_off_the_map_is_blank():
    # This is the map's northern corner, and its edges slope down from it to either side.
    for zoom in range(5):
        blank = where(pixels_of(zoom, 16, (2**31 - 1, -(2**31))), BLANK)
        assert all((x, y) in blank for x in range(WIDTH) for y in range(HEIGHT // 2 - 16)), zoom
        assert all(y < HEIGHT / 2 + abs(x - WIDTH / 2) + 16 for x, y in blank), zoom


with server(EXAMPLE_PINS):
    run_tests()
