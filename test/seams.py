#!/usr/bin/env python3
"""Checks that the OBJ model of a whole 3601 x 3601 grid is joined, at the larger tile sizes.

Such a model is written in several batches of tiles. Like rules.py, this shares no code with the
program.
"""
import os
import random
import struct
import subprocess

SIDE, TOLERANCE = 3601, 20


def run(arguments):
    command = [os.environ["PROGRAM"], *arguments.split()]
    return subprocess.run(command, check=True, stdout=subprocess.PIPE, text=True).stdout


def check(tile_size, option):
    run(f"encode spikes.hgt -t {TOLERANCE} {option} -o spikes.rtin")
    points, heights, sides, side_count, total_area = [], {}, set(), 0, 0
    for line in run("decode spikes.rtin --format obj").splitlines():
        kind, *fields = line.split()
        if kind == "o":
            west, north = (int(place) * tile_size for place in fields[0].split("_")[1:])
            first_of_tile = len(points) + 1
        elif kind == "v":
            x, height, y = int(fields[0]), float(fields[1]), int(fields[2])
            assert west <= x <= west + tile_size and north <= y <= north + tile_size
            assert abs(height - spikes.get((x, y), 0)) <= TOLERANCE, f"{x},{y} is too far off"
            assert heights.setdefault((x, y), height) == height, f"{x},{y} has two heights"
            points.append((x, y))
        else:
            assert all(int(field) >= first_of_tile for field in fields), "a face names another tile's vertex"
            a, b, c = (points[int(field) - 1] for field in fields)
            area = (b[1] - a[1]) * (c[0] - a[0]) - (b[0] - a[0]) * (c[1] - a[1])
            assert area > 0, "a triangle faces down"
            total_area += area
            sides.update([(a, b), (b, c), (c, a)])
            side_count += 3

    unmatched = [
        (start, end)
        for start, end in sides
        if (end, start) not in sides and not any(start[axis] == end[axis] in (0, SIDE - 1) for axis in (0, 1))
    ]
    assert not unmatched, f"{len(unmatched)} sides have no match, such as {unmatched[0]}"
    assert len(sides) == side_count and total_area == 2 * (SIDE - 1) ** 2
    assert all(spike in heights for spike in spikes), "a spike isn't a vertex"


# A plain with spikes, which need a fine mesh on one side of a seam and not on the other.
generator = random.Random(1)
spikes = {(generator.randrange(SIDE), generator.randrange(SIDE)): generator.randint(100, 900) for _ in range(600)}
grid = bytearray(2 * SIDE * SIDE)
for (x, y), height in spikes.items():
    struct.pack_into(">h", grid, 2 * (y * SIDE + x), height)
with open("spikes.hgt", "wb") as file:
    file.write(grid)

check(256, "")
check(512, "--tile-size 512")
check(1024, "--tile-size 1024")
