#!/usr/bin/env python3
"""Checks SPEC.md's three rules on the OBJ models of tiles that the built program decodes one by one.

It does so with and without holes. It shares no code with the program, and compares with the input's
own text, in exact millionths.
"""
import math
import os
import subprocess
from decimal import Decimal

COLUMNS, ROWS, TILE_SIZE = 300, 203, 64


def run(*arguments):
    command = [os.environ["PROGRAM"], *arguments]
    return subprocess.run(command, check=True, stdout=subprocess.PIPE, text=True).stdout


def millionths(text):
    return int(Decimal(text) * 1_000_000)


def ground(x, y):
    """A plain below sea level, rough hills beside it, and a cliff that cuts across both."""
    hills = max(0, math.sin(x / 47) * math.cos(y / 31)) ** 2
    roughness = 9 * math.sin(x * 0.9 + y * y * 0.01)
    return -20 + x / 70 + hills * (3000 + roughness) + (400 if x + 2 * y > 520 else 0)


def is_hole(x, y):
    """All that's outside a catchment, a lake with rocks and a causeway on a seam, and stray voids."""
    if math.hypot(x - 128, y - 70) < 30:
        return x != 128 and (x * x + y * y * y) % 37 != 0
    return math.hypot(x - 140, y - 90) > 105 + 12 * math.sin(x / 9) or (x * 7919 + y * y) % 1499 == 0


def decode_tile(column, row):
    """Returns the height of each vertex, and the triangles."""
    points, heights, triangles = [], {}, []
    for line in run("decode", "grid.rtin", "--format", "obj", "--tile", f"{column},{row}").splitlines():
        kind, *fields = line.split()
        if kind == "v":
            points.append((int(fields[0]), int(fields[2])))
            heights[points[-1]] = millionths(fields[1])
        elif kind == "f":
            triangles.append([points[int(field) - 1] for field in fields])
    return heights, triangles


def area(a, b, c):
    return (b[1] - a[1]) * (c[0] - a[0]) - (b[0] - a[0]) * (c[1] - a[1])


def half_cells():
    """A cell's diagonal joins the two corners whose column and row add up to an even number."""
    for y in range(ROWS - 1):
        for x in range(COLUMNS - 1):
            corners = {(x, y), (x + 1, y), (x, y + 1), (x + 1, y + 1)}
            yield from (corners - {corner} for corner in corners if sum(corner) % 2)


def check(real, tolerance, *options):
    run("encode", "grid.asc", *options, "-t", tolerance, "--tile-size", str(TILE_SIZE), "-o", "grid.rtin")
    tiles = {
        (column, row): decode_tile(column, row)
        for column in range(math.ceil((COLUMNS - 1) / TILE_SIZE))
        for row in range(math.ceil((ROWS - 1) / TILE_SIZE))
    }

    for place, (heights, _) in tiles.items():
        for axis, neighbor in enumerate([(place[0] + 1, place[1]), (place[0], place[1] + 1)]):
            if neighbor in tiles:
                ours, theirs = (
                    {point: height for point, height in side.items() if point[axis] == neighbor[axis] * TILE_SIZE}
                    for side in (heights, tiles[neighbor][0])
                )
                assert ours == theirs, f"{place} and {neighbor} differ at their seam"
                assert len(ours) >= 2 or len(real) < COLUMNS * ROWS

    vertices = {point for heights, _ in tiles.values() for point in heights}
    allowed, covered, total_area = millionths(tolerance), set(), 0
    for heights, triangles in tiles.values():
        for a, b, c in triangles:
            whole = area(a, b, c)
            assert whole > 0, "a triangle faces down"
            total_area += whole
            xs, ys = zip(a, b, c)
            for point in ((x, y) for x in range(min(xs), max(xs) + 1) for y in range(min(ys), max(ys) + 1)):
                weights = area(point, b, c), area(a, point, c), area(a, b, point)
                if min(weights) < 0:
                    continue
                assert point in real, f"a triangle touches the hole at {point}"
                covered.add(point)
                assert point in (a, b, c) or point not in vertices, f"{point} is partway along a side"
                surface = sum(weight * heights[corner] for weight, corner in zip(weights, (a, b, c)))
                assert abs(surface - real[point] * whole) <= allowed * whole, f"{point} is too far off"

    expected = [corners for corners in half_cells() if corners <= real.keys()]
    assert covered == set().union(*expected) and total_area == len(expected)
    assert covered | vertices == set(real), "a real sample is lost, or a hole has a vertex"
    assert all(abs(height - real[point]) <= allowed for heights, _ in tiles.values() for point, height in heights.items())


def write_grid(words):
    """Takes the text of each real sample, and returns their heights."""
    with open("grid.asc", "w") as grid:
        grid.write(f"ncols {COLUMNS}\nnrows {ROWS}\n")
        grid.write("\n".join(" ".join(words.get((x, y), "-9999") for x in range(COLUMNS)) for y in range(ROWS)))
    return {point: millionths(word) for point, word in words.items()}


for decimals, tolerances in [(0, ["0", "3", "150"]), (6, ["0.001", "12.5"])]:
    words = {(x, y): f"{ground(x, y):.{decimals}f}" for x in range(COLUMNS) for y in range(ROWS)}
    surveyed = {point: word for point, word in words.items() if not is_hole(*point)}
    for tolerance in tolerances:
        check(write_grid(words), tolerance)
        check(write_grid(surveyed), tolerance, "--keep-holes")
