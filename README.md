# terrain

Turns an elevation grid into compact tiles of right triangles. A triangle is only halved where the
surface would stray further from the real heights than a tolerance that you choose, or to keep the
mesh joined. Each tile decodes by itself, and matches its neighbors exactly.

## Using it

    stet build -o tmp/terrain

Choose a tolerance, in the grid's own unit. Each row is measured on a file that was really encoded
and decoded, and `-t`, which can be repeated, picks other rows.

    $ tmp/terrain compare examples/island.asc --tile-size 64
    tolerance  worst error  triangles  bytes  bits/sample
            0            0     17,251  5,368        2.581
          0.5          0.5     13,549  4,720        2.269
            1            1     10,807  4,061        1.952
            2            2      8,044  2,490        1.197
            5            5      4,249  1,411        0.678
           10           10      2,087    702        0.337
           20           20        874    349        0.168
           50       49.625        294    165        0.079

Then write the tiles, and get back the surface's heights, or the triangles of one tile:

    tmp/terrain encode examples/island.asc -t 5 --tile-size 64 -o tmp/island.rtin
    tmp/terrain info tmp/island.rtin
    tmp/terrain decode tmp/island.rtin -o tmp/island.asc
    tmp/terrain decode tmp/island.rtin --tile 1,0 --format obj -o tmp/northeast.obj

- A grid is an ESRI ASCII grid or an SRTM `.hgt` file, of at least 2 × 2 samples. Heights are within
  ±1,000,000. If some are missing, give them a height with `--fill`.
- `--tile-size` is a power of two from 4 to 1024, and 256 by default. Tiles are named by column and
  row, from 0,0 in the northwest.
- Both formats can be written for one tile or for all. An OBJ vertex is its column, height and row,
  so scale x and z by the cell size for true proportions.
- The exit code is 1 for an invalid grid or a damaged tile file, 2 for a wrong option or a file that
  can't be read, and 3 if the output can't be written.

On four cores, a grid of 3601 × 3601 typically encodes in 0.2 to 0.5 s and 160 MB. One tile decodes
in under 10 ms, or 60 ms at the largest size. Encoding, and decoding a whole file, hold the whole
grid in memory.

A tile is a bit string of splits, and then each vertex's height as a small correction to what its
neighbors predict. The format is described at the top of src/header.stet, src/tile.stet and
src/corrections.stet.

## What's proved
- The encoder's test of a triangle passes exactly when every sample in it or on its sides is within
  the tolerance of the plane through its rounded corners. That's for triangles whose legs follow the
  grid's lines or diagonals, as a tile's do. That every triangle which needs this test gets it is
  only tested.
- Rounding a vertex's height leaves it within the tolerance. So does rounding a height of the
  decoded surface to three decimals, if it was within the tolerance before.
- No bytes can crash the parsing of a header, or the reading of a correction. The rest of the decoder
  is only tested for that.

## What's only tested
- Every height is within the tolerance of the decoded surface, neighboring tiles have the same
  vertices and heights on their edge, and no corner is partway along a side. These are checked on
  generated grids, and by test/rules.py on the built program's output.
- The mesh is the coarsest that does all that, for the way its heights are rounded. It's compared
  with a slow version that knows nothing of seams.
- Tiles read back as they were written, and decoding one reads only the header and that tile.
- Grids are read and written correctly.

Damage is caught at run time, by a CRC-32 of the header and of each tile that's read.
