#!/usr/bin/env python3
"""Encodes ground on which one spike forces splits from tile to tile, across 160,000 small tiles.

Going over every tile for each step of that would take about half a minute of CPU time.
"""
import os
import random
import struct
import subprocess

SIDE = 1601

generator = random.Random(1)
with open("gravel.hgt", "wb") as grid:
    for y in range(SIDE):
        row = generator.choices((-10, 10), k=SIDE)
        if y % 4 == 0:
            row[::4] = [0] * len(row[::4])
        if y == 1:
            row[1] = 500
        grid.write(struct.pack(f">{SIDE}h", *row))

command = [os.environ["PROGRAM"], "compare", "gravel.hgt", "-t", "10", "--tile-size", "4"]
_, worst_error, triangles, *_ = subprocess.check_output(command, text=True).splitlines()[1].split()
assert float(worst_error) <= 10 and int(triangles.replace(",", "")) > SIDE * SIDE
assert os.times().children_user < 6, os.times()
