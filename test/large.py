#!/usr/bin/env python3
"""Runs a whole SRTM file of 3601 x 3601 through the built program, in tiles of the largest size.

The heights are noise, which is the slowest ground there is, as nearly every sample is a vertex.
"""
import os
import random
import struct
import subprocess

SIDE, VOID = 3601, -32768


def run(arguments):
    command = [os.environ["PROGRAM"], *arguments.split()]
    return subprocess.run(command, check=True, stdout=subprocess.PIPE, text=True).stdout


def cpu_seconds():
    times = os.times()
    return times.children_user + times.children_system


def write_grid(noise, starts):
    """Returns the word that a decoded grid should have for each of the noise's heights."""
    packed = struct.pack(f">{len(noise)}h", *noise)
    with open("N27E086.hgt", "wb") as grid:
        for start in starts:
            grid.write(packed[2 * start : 2 * (start + SIDE)])
    return ["-9999999" if height == VOID else str(height) for height in noise]


# Each row is some stretch of one long run of noise, which is much quicker to make.
generator = random.Random(1)
noise = [generator.randint(-400, 8800) for _ in range(100_000)]
starts = [generator.randrange(len(noise) - SIDE) for _ in range(SIDE)]
words = write_grid(noise, starts)

run("encode N27E086.hgt -t 0 --tile-size 1024 -o exact.rtin")
assert run("decode exact.rtin").splitlines()[5:] == [" ".join(words[start : start + SIDE]) for start in starts]

# This counts CPU time, since other scripts run at the same time.
before = cpu_seconds()
tile = run("decode exact.rtin --tile 1,2")
assert cpu_seconds() - before < 1, "a tile should decode in a fraction of a second"
assert tile.splitlines()[5:] == [" ".join(words[start + 1024 : start + 2049]) for start in starts[2048:3073]]

table = [row.split() for row in run("compare N27E086.hgt --tile-size 1024 -t 0 -t 300 -t 9000").splitlines()[1:]]
assert len(table) == 3 and all(float(row[1]) <= float(row[0]) for row in table), table
sizes = [int(row[3].replace(",", "")) for row in table]
assert os.path.getsize("exact.rtin") == sizes[0] > sizes[1] > sizes[2], sizes

# Voids at random have about the longest outline there is.
riddled = [VOID if generator.random() < 0.5 else height for height in noise]
words = write_grid(riddled, starts)
run("encode N27E086.hgt -t 0 --tile-size 1024 --keep-holes -o holes.rtin")
assert run("decode holes.rtin").splitlines()[6:] == [" ".join(words[start : start + SIDE]) for start in starts]
voids = sum(riddled[start : start + SIDE].count(VOID) for start in starts)
assert run("info holes.rtin").splitlines()[-1] == f"holes      {voids}"

# A chosen marker changes only the holes, unless it's the height of any real sample.
marked = ["-32768" if word == "-9999999" else word for word in words]
rows = [" ".join(marked[start : start + SIDE]) for start in starts]
assert run("decode holes.rtin --nodata -32768").splitlines()[5:] == ["nodata_value -32768", *rows]

last_height = next(word for word in reversed(words[starts[-1] : starts[-1] + SIDE]) if word != "-9999999")
refused = subprocess.run([os.environ["PROGRAM"], "decode", "holes.rtin", "--nodata", last_height], capture_output=True)
assert (refused.returncode, refused.stdout) == (2, b"") and b"would make a hole" in refused.stderr, refused.stderr

# One sample at -9999, in the very last tile, gives the whole grid a marker.
write_grid(noise, starts)
with open("N27E086.hgt", "r+b") as grid:
    grid.seek(-2, os.SEEK_END)
    grid.write(struct.pack(">h", -9999))
run("encode N27E086.hgt -t 0 --tile-size 1024 -o trench.rtin")
lines = run("decode trench.rtin").splitlines()
assert lines[5] == "nodata_value -9999999" and lines[-1].endswith(" -9999")

# Without its first row it isn't square, so a swapped header shows.
with open("swapped.asc", "w") as grid:
    grid.write("\n".join([f"ncols {SIDE - 1}", f"nrows {SIDE}", lines[5], *lines[7:]]))
refused = subprocess.run([os.environ["PROGRAM"], "compare", "swapped.asc"], capture_output=True)
assert (refused.returncode, refused.stdout) == (1, b"") and b"look swapped" in refused.stderr, refused.stderr
