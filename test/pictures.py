#!/usr/bin/env python3
"""Draws cells and tiles from the built server, and reads the pixels back."""

import math
import os
import pathlib
import subprocess
import sys

EDITOR = pathlib.Path(__file__).resolve().parent.parent / "editor"
sys.dont_write_bytecode = True
sys.path.insert(0, str(EDITOR))
import draw

ADDRESS = ("127.0.0.1", int(os.environ["PORT"]))
WIDTH, HEIGHT = 400, 300
BLANK = (0, 0, 0)


def pixels_of(zoom, scale, patch=(-1, 4)):
    rows = draw.draw_view(ADDRESS, 10, patch, scale, zoom, (WIDTH, HEIGHT)).rows
    return {(x, y): tuple(rows[y][3 * x : 3 * x + 3]) for x in range(WIDTH) for y in range(HEIGHT)}


def where(pixels, *colors):
    return {at for at, color in pixels.items() if color in colors}


def landmarks(pixels):
    """Returns the middle of each solid spot of the landmarks' color, from north to south."""
    left, middles = where(pixels, draw.LANDMARK_MARK[1]), []
    while left:
        spot = [left.pop()]
        for x, y in spot:
            touching = left & {(x + east, y + south) for east in (-1, 0, 1) for south in (-1, 0, 1)}
            left -= touching
            spot += touching
        xs, ys = zip(*spot)
        if len(spot) >= max(20, (max(xs) - min(xs)) * (max(ys) - min(ys)) * 0.7):
            middles.append((sum(xs) / len(spot), sum(ys) / len(spot)))
    return sorted(middles, key=lambda middle: middle[1])


def runs_east(picture, west, east, color):
    """Says whether one row of pixels has the color all the way between two cells of a row."""
    (left, y), (right, _) = picture.pixel_of(west), picture.pixel_of(east)
    left, right = math.ceil(left), math.floor(right)
    stretch = bytes(color) * (right - left)
    return picture.rows[round(y)][3 * left : 3 * right] == stretch


def test_routes_that_run_east_and_west_are_drawn():
    for scale in (8, 6, 7.5, 10):
        picture = draw.draw_view(ADDRESS, 10, (-1, 4), scale)
        assert runs_east(picture, (14, 74), (23, 74), draw.SUPPLY_COLOR), scale
        assert runs_east(picture, (-42, 44), (-40, 44), draw.RIVER_COLOR), scale
    picture = draw.draw_view(ADDRESS, 10, (-1, 4), 4)
    assert runs_east(picture, (-122, 135), (-109, 135), draw.ROAD_COLOR)


def test_landmarks_lie_as_they_do_in_a_picture_of_cells():
    for zoom, scale in [(0, 8), (0, 16), (2, 8), (2, 16)]:
        mine, castle, tower = landmarks(pixels_of(zoom, scale))
        assert mine[0] > castle[0] and mine[1] < castle[1], (zoom, scale)
        assert tower[1] - castle[1] > abs(tower[0] - castle[0]), (zoom, scale)


def test_landmarks_on_neighboring_tiles_can_both_be_seen():
    for scale in (8, 16, 40):
        assert len(landmarks(pixels_of(4, scale))) == 2, scale
    assert len(where(pixels_of(4, 2), draw.LANDMARK_MARK[1])) > 60


def test_marks_leave_the_land_in_view_and_large_rivers_stand_out():
    for zoom, scale in [(0, 16), (1, 16), (2, 8), (2, 16), (2, 40)]:
        pixels = pixels_of(zoom, scale)
        marks = where(pixels, draw.OUTLINE_COLOR, *(color for _, color in draw.SITE_MARKS.values()))
        assert 0 < len(marks) < len(pixels) / 15, (zoom, scale, len(marks))
        for color in (draw.RIVER_COLOR, draw.LARGE_RIVER_COLOR, draw.ROAD_COLOR, draw.SUPPLY_COLOR):
            assert 0 < len(where(pixels, color)) < len(pixels) / 5, (zoom, scale, color)
        assert not where(pixels, BLANK), (zoom, scale)


def test_what_is_off_the_map_is_blank():
    # This is the map's northern corner, and its edges slope down from it to either side.
    for zoom in range(5):
        blank = where(pixels_of(zoom, 16, (2**31 - 1, -(2**31))), BLANK)
        assert all((x, y) in blank for x in range(WIDTH) for y in range(HEIGHT // 2 - 16)), zoom
        assert all(y < HEIGHT / 2 + abs(x - WIDTH / 2) + 16 for x, y in blank), zoom


command = [os.environ["PROGRAM"], "--listen", "%s:%d" % ADDRESS]
command += ["--landmarks", EDITOR / "landmarks.json"]
with subprocess.Popen(command, stdout=subprocess.PIPE) as process:
    try:
        assert process.stdout.readline().startswith(b"listening")
        test_routes_that_run_east_and_west_are_drawn()
        test_landmarks_lie_as_they_do_in_a_picture_of_cells()
        test_landmarks_on_neighboring_tiles_can_both_be_seen()
        test_marks_leave_the_land_in_view_and_large_rivers_stand_out()
        test_what_is_off_the_map_is_blank()
    finally:
        process.terminate()
