# terrain

`terrain` is a command that turns an elevation grid into a small file of tiles, each covered with right
triangles. You choose a tolerance, and every height in your grid comes back within it. A triangle is
only halved where that's needed, or to keep the mesh joined, so flat ground costs very little. Each tile
can be decoded by itself, and matches its neighbors exactly.

## Encoding and decoding a grid
Run these examples in order, from the top of the project. First build the command:

    stet build -o tmp/terrain

Next choose a tolerance, in the grid's own unit. `compare` really encodes and decodes the grid for each
row of its table. To pick other rows, give `-t` once for each.

    $ tmp/terrain compare examples/island.asc --tile-size 64
    tolerance  worst error  triangles  bytes  bits/sample
            0            0     17,251  5,376        2.584
          0.5          0.5     13,549  4,728        2.273
            1            1     10,807  4,069        1.956
            2            2      8,044  2,498        1.201
            5            5      4,249  1,419        0.682
           10           10      2,087    710        0.341
           20           20        874    357        0.172
           50       49.625        294    173        0.083

Then write the tiles. `info` describes the file, and `decode` gives back the surface, here as a grid of
heights and as a 3D model of one tile.

    tmp/terrain encode examples/island.asc -t 5 --tile-size 64 -o tmp/island.rtin
    tmp/terrain info tmp/island.rtin
    tmp/terrain decode tmp/island.rtin -o tmp/island.asc
    tmp/terrain decode tmp/island.rtin --tile 1,0 --format obj -o tmp/northeast.obj

A sample with no height is a hole. If a grid has holes, such as a lake that lidar missed, `--keep-holes`
leaves them out of the surface. `compare` takes that option too, and `decode` doesn't need it.

    tmp/terrain encode examples/survey.asc -t 5 --keep-holes -o tmp/survey.rtin

A decoded grid has a special number, its marker, in place of each hole. If another tool wants a
particular marker, choose it with `--nodata`:

    tmp/terrain decode tmp/survey.rtin --nodata -9999 -o tmp/survey.asc

## The rules

### Options and exit codes
- `--tile-size` is a power of two from 4 to 1024, and 256 by default. Tiles are named by column and
  row, from 0,0 in the northwest.
- A repeated option keeps its last value, apart from `compare`'s `-t`.
- The exit code is 1 for an invalid grid or a damaged tile file, 2 for a wrong option or a file that
  can't be read, and 3 if the output can't be written.

### Grids
- A grid is an ESRI ASCII grid or an SRTM `.hgt` file, of at least 2 × 2 samples. Heights are within
  ±1,000,000.
- An ASCII grid's header may leave out its whole position, its whole cell size, or both, but not half of
  either. So `dx` needs `dy` or `cellsize`, and likewise for `dy`. If one axis has a corner or a center,
  the other needs one too, of either kind. An axis with both is refused, even if they agree.
- An ASCII grid's samples may be wrapped in any way but one. If `ncols` and `nrows` differ, and the samples
  lie on exactly `ncols` lines with `nrows` on each, it's refused, since the two look swapped. A sound grid
  that happens to be wrapped that way needs a line for each row.
- An ASCII grid's last newline may be left out, so a file that's cut inside its very last number can't be
  told from a whole one.
- An `.hgt` file is only placed on the map if its name starts with its position, as N47E011.hgt does and
  srtm_N47E011.hgt doesn't.
- If its name does, an `.hgt` file's side must be one more than a multiple of 60, as 1201, 1801, 3601 and
  7201 are. Otherwise it's refused, since it may be cut short. A download that stops at exactly such a
  size can't be told from a whole file. Under any other name, any square is accepted.
- An `.hgt` file has no checksum, so one of full size that's only partly written is taken as ground.

### Which samples are holes
- An ASCII grid marks a hole with its `nodata_value`, or with -9999 if it has none. Under any other
  marker, -9999 is ground. So a grid of your own with real ground at -9999 needs another marker: add a
  line such as `nodata_value nan` to its header.
- A sample is a hole if it and the marker are the same 64-bit float, or round to the same finite
  32-bit float, as -999.900024 and -999.9 do. But a sample that's 0 is only a hole if the marker is 0
  too, each as a 64-bit float.
- A hole that's printed with fewer decimals than its marker, such as -1000 for -999.9, is taken as ground.
- A marker that has a digit but isn't a number, such as `-9999,0` or `"-9999"`, is refused. One with a `#`,
  such as `1.#QNAN`, is accepted, and so are one with no digit and a number that's too large for a float.

### Keeping or filling holes
- A grid with holes is refused, unless you keep them with `--keep-holes` or give them a height with
  `--fill`. `info` counts those that were kept.
- With holes kept, the surface covers just the half cells whose three corners are real. Each cell is only
  ever halved one way, so three real corners don't always get a face.
- A real sample that's on no face, such as a lone rock, is still a vertex.

### Decoded grids and models
- `decode` writes an ASCII grid or an OBJ model, of one tile or of all. An OBJ vertex is its column,
  height and row, so scale x and z by the cell size for true proportions.
- A decoded grid has -9999999 for each hole, and that as its `nodata_value` if the tile file has any hole
  at all.
- It also gets `nodata_value -9999999` if any of its real samples is written as -9999, which would
  otherwise read as a hole. With `--tile`, only that tile's samples count.
- `decode --nodata N` writes N for each hole instead, and always ends the header with `nodata_value N`.
  N is a whole number from -9999999 to 9999999. An OBJ model has no marker, so it can't take the option.
- `--nodata` is refused, as a wrong option, if it clashes with real ground, which would then read as a
  hole. A shore at height 0 clashes with `--nodata 0`, and any height that's the same 32-bit float as N
  clashes with N. Choose another marker.

### Tile files and damage
- Damage is caught by a CRC-32 of the header and of each tile that's read. Each tile's starts from the
  header's, which covers a fingerprint of all the tiles. So a tile from a different file, as a resumed
  download can leave, counts as damaged even when it's decoded alone, but for a chance of about one in
  four billion.
- `info` reads only the header, so it's no check of a download. To check one, decode the whole file.
  `decode --tile` doesn't notice damage in other tiles, or a seam that doesn't match.
- `encode` writes version 2 of the format, or version 3 if it keeps any holes. Version 1 files still
  decode, but they can't tell a tile from its counterpart in another version 1 file with the very same
  header. Encode their grids again to get that protection.

A tile is a bit string of splits, and then each vertex's height as a small correction to what its
neighbors predict. If the file has holes, each tile starts with the runs of its own. The format is
described at the top of src/header.stet, src/tile.stet, src/holes.stet, src/splits.stet and
src/corrections.stet.

### Speed and memory
On four cores, a grid of 3601 × 3601 typically encodes in 0.2 to 0.5 s and 160 MB. One tile decodes
in under 10 ms, or 60 ms at the largest size. Encoding, and decoding a whole file, hold the whole
grid in memory.

## What's proved
The compiler checks a proof for every possible input, while a test only tries some.
The proofs start at a grid that has been read into memory, and end at decoded tiles. They cover every
grid, with holes or without, and every tolerance and tile size.

These hold for any grid that you encode and then decode (see `terrain.round_trip` and src/rules.stet):
- Every real height comes back within the tolerance. That holds on each triangle that it's on, or at its
  own vertex if holes leave it on none. It still holds once the surface is rounded to three decimals.
- If your heights had more than three decimals, a thousandth of the tolerance is left for those dropped.
- Neighboring tiles have the same holes, vertices and heights along their common edge.
- No triangle's corner is partway along a side of another, or inside it, in any tile.
- A sample comes back as a hole exactly if it was one, and no triangle of the surface touches a hole.
  A triangle is only left out if it's all holes, or is a half cell with a hole at a corner.
- The heights that are worked out between vertices are exactly on the triangles, before that rounding.
- Encoding refuses just one thing: a tolerance of 0 for a grid whose decimals were dropped.
- The file records the tolerance that you asked for, and always decodes. A tile has the same holes,
  triangles and heights alone as among the rest.
- No split could be done without, given the tiles, the splits at the grid's border, and each vertex's
  rounded height. Other heights for the vertices might need fewer triangles. How coarsely heights are
  rounded (the step), and that the border forces no needless split, are only tested.

These hold for any tile file, whoever wrote it:
- A tile that decodes has joined triangles that cover its samples, before those with holes are left out.
- If the whole file decodes, its tiles match at their seams, and no corner is partway along a side.
  The seams are checked on every whole decode, and that check is proved to refuse just those that differ.
  `decode --tile` doesn't check them.
- No bytes can crash or hang the decoding of its tiles, all or one. But a small file can still use up
  memory or stack, and this doesn't cover the search for a marker's clash or writing the tiles out.
- Before a grid is written with a `--nodata` marker, every real sample that it will have is searched for
  a clash. It's only written if there's none.
- Without `--nodata`, the marker that's picked for the header clashes with no real sample, and it's only
  left out if -9999 clashes with none. Which heights count as a clash is only tested, and so is writing
  the marker.

Unless it says so, a proof says nothing of a run that crashes or never ends. So that encoding finishes
without an overflow is only tested, on extreme heights and at full size.

## What's only tested
- Reading a grid is only tested. That covers its size, its header, its numbers and its holes, and noticing
  that decimals were dropped or that `ncols` and `nrows` look swapped.
- So is writing an ASCII grid or an OBJ model from decoded tiles, which includes printing the marker and
  leaving holes out of a model. So are the numbers that `compare` and `info` print.
- So are the options, passing on a grid's place on the map, and all reading and writing of files. The
  proofs take a tile file as bytes in memory.

Tests, and no proofs, also check these rules:
- The heights that clash with a marker are just those that `encode` would read as holes.
  A marker with no clash is the one that's written, and a refusal names the right sample.
- Holes cost bytes by their outline, and have no say in the step.
- Triangles don't overlap, leave no gap between samples, and are each written once.
- Decoding one tile reads only the header and that tile.
- A damaged file is refused, and a tile from a different file counts as damaged.
- Versions 1 to 3 of the format stay as they are, so old files decode to the same heights. The proofs
  only show that the writer and reader agree.

SPEC.md's three rules are also tested from end to end, by scripts that share no code with the program.
test/rules.py checks all of them on tiles that are decoded one by one, with holes and without, and
test/seams.py checks that the model of a 3601 × 3601 grid is joined at tile sizes from 256 up.

To check the proofs, run `stet prove`. To run all the tests, run `stet test --scripts`.
