#!/usr/bin/env python3
"""Runs grids of 3601 x 3601, a whole SRTM file's size, through each command of the built program.

The checks cover exact heights, the table of tolerances, kept holes, a chosen marker, real ground at
-9999 and a swapped header. Each makes its own files, in a folder of its own.

The heights are noise, which is the slowest ground there is, as nearly every sample is a vertex. The
tiles are of the largest size.
"""
import os
import random
import struct
import subprocess
import tempfile

SIDE, VOID = 3601, -32768
GRID = "N27E086.hgt"


class Noise:
    """A grid whose rows are stretches of one long run of noise, which is much quicker to make."""

    def __init__(self, void_share=0):
        generator = random.Random(1)
        heights = [generator.randint(-400, 8800) for _ in range(100_000)]
        self.starts = [generator.randrange(len(heights) - SIDE) for _ in range(SIDE)]
        self.heights = [VOID if generator.random() < void_share else height for height in heights]

    def row(self, y):
        return self.heights[self.starts[y] : self.starts[y] + SIDE]

    def lines(self, marker=None):
        """Returns the rows as an ASCII grid has them, with that marker for each void."""
        words = [str(marker if height == VOID else height) for height in self.heights]
        return [" ".join(words[start : start + SIDE]) for start in self.starts]

    def save(self):
        packed = struct.pack(f">{len(self.heights)}h", *self.heights)
        with open(GRID, "wb") as grid:
            for start in self.starts:
                grid.write(packed[2 * start : 2 * (start + SIDE)])


def run(arguments):
    """Returns the lines that a command prints."""
    command = [os.environ["PROGRAM"], *arguments.split()]
    return subprocess.run(command, check=True, stdout=subprocess.PIPE, text=True).stdout.splitlines()


def encode(options=""):
    run(f"encode {GRID} -t 0 --tile-size 1024 -o tiles.rtin {options}")


def assert_refused(arguments, exit_code, message):
    refused = subprocess.run([os.environ["PROGRAM"], *arguments.split()], capture_output=True, text=True)
    assert (refused.returncode, refused.stdout) == (exit_code, "") and message in refused.stderr, refused.stderr


def cpu_seconds():
    times = os.times()
    return times.children_user + times.children_system


def check_exact_heights():
    """With no tolerance the grid comes back as it was, and one tile of it does so quickly."""
    noise = Noise()
    noise.save()
    encode()
    assert run("decode tiles.rtin")[5:] == noise.lines()

    # This counts CPU time, since other scripts run at the same time.
    before = cpu_seconds()
    tile = run("decode tiles.rtin --tile 1,2")
    assert cpu_seconds() - before < 1, "a tile should decode in a fraction of a second"
    assert tile[5:] == [" ".join(map(str, noise.row(y)[1024:2049])) for y in range(2048, 3073)]


def check_table():
    """Each tolerance is met, a wider one takes fewer bytes, and the size is that of encode's file."""
    Noise().save()
    encode()
    table = [row.split() for row in run(f"compare {GRID} --tile-size 1024 -t 0 -t 300 -t 9000")[1:]]
    assert len(table) == 3 and all(float(row[1]) <= float(row[0]) for row in table), table
    sizes = [int(row[3].replace(",", "")) for row in table]
    assert os.path.getsize("tiles.rtin") == sizes[0] > sizes[1] > sizes[2], sizes


def check_kept_holes():
    """Voids at random, which have about the longest outline there is, come back and are counted."""
    noise = Noise(void_share=0.5)
    noise.save()
    encode("--keep-holes")
    assert run("decode tiles.rtin")[6:] == noise.lines(marker=-9999999)
    voids = sum(noise.row(y).count(VOID) for y in range(SIDE))
    assert run("info tiles.rtin")[-1] == f"holes      {voids}"


def check_chosen_marker():
    """A chosen marker changes only the holes, unless it's the height of any real sample."""
    noise = Noise(void_share=0.5)
    noise.save()
    encode("--keep-holes")
    assert run("decode tiles.rtin --nodata -32768")[5:] == ["nodata_value -32768", *noise.lines(marker=-32768)]

    last_height = next(height for height in reversed(noise.row(-1)) if height != VOID)
    assert_refused(f"decode tiles.rtin --nodata {last_height}", 2, "would make a hole")


def check_trench():
    """One sample at -9999, in the very last tile, gives the whole grid a marker."""
    Noise().save()
    with open(GRID, "r+b") as grid:
        grid.seek(-2, os.SEEK_END)
        grid.write(struct.pack(">h", -9999))
    encode()
    lines = run("decode tiles.rtin")
    assert lines[5] == "nodata_value -9999999" and lines[-1].endswith(" -9999")


def check_swapped_header():
    """Without its first row the grid isn't square, so a header with its sides swapped is refused."""
    header = [f"ncols {SIDE - 1}", f"nrows {SIDE}", "nodata_value -9999999"]
    with open("swapped.asc", "w") as grid:
        grid.write("\n".join(header + Noise().lines()[1:]))
    assert_refused("compare swapped.asc", 1, "look swapped")


top = os.getcwd()
for check in [check_exact_heights, check_table, check_kept_holes, check_chosen_marker, check_trench, check_swapped_header]:
    with tempfile.TemporaryDirectory(dir=top) as folder:
        os.chdir(folder)
        check()
        os.chdir(top)
