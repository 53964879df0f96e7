# Notes

## Rules that must always hold
1. Every real height in my grid comes back within the tolerance.
2. Neighboring tiles have exactly the same holes, vertices and heights along their common edge.
3. No triangle's corner lands partway along another triangle's side, and the triangles cover my grid
   with no gap or overlap. If I keep its holes, they cover just the half cells whose three corners
   are real, with each cell only ever halved one way. A real sample on none of them is still a vertex.
4. A triangle is only split if the ground, a hole's outline, the grid's border or a neighbor's split
   demands it.
5. I can decode one tile without reading any other.
6. A damaged file is refused, and never read as different ground. A tile from a different file counts
   as damage, whether I decode the whole file or one tile. That's as sure as a checksum can be, but for
   version 1, where a mix of two files is only sure to be refused if it's decoded whole and a seam differs.
7. My old files, of any version, still decode to the same surface in the same place.
8. The same grid and options always give the same bytes, and a format's bytes stay fixed from build to
   build. A grid without holes, or with `--fill`, is written in version 2, and one with kept holes in 3.
9. Holes and ground are never taken for each other. A sample that's marked as missing only becomes ground
   if I give it a height with `--fill`. A kept hole comes back as a hole, at any tolerance, whole or tile
   by tile, and no triangle touches it. Real ground never comes back as a hole, or reads as missing in a
   grid that `decode` writes, even where only rounding put it at the marker. No option overrides that.

## Other rules
- The mesh stops at the grid's border, and invents no ground. So triangles that would cross the border
  are split, even on a plain: a level 256 × 256 grid takes 1,498 triangles, and a 257 × 257 one takes 2.
- Giving both `--fill` and `--keep-holes` is a wrong option, even for a grid that has no holes. A grid
  that's all holes can be kept.
- A 1025 × 1025 grid with one real sample, or a level one with one hole, takes under 1,000 bytes at the
  default tile size.
- Only real heights count toward `compare`'s worst error, which is 0 if there are none. Its triangles
  are those that remain, but its bits per sample count holes as samples.
- Whether `--nodata` clashes with real ground goes by the numbers that would be written, and not by my
  grid's own heights. With `--tile`, only that tile counts. The message names one such sample, by its
  column and row in the whole grid.
- `--nodata` refuses `+5`, `-0`, `5.0` and `5e3`. It takes `007`, and writes that as 7.
- An OBJ model has each real vertex in every tile that shares it, even with no face. A tile that's all
  holes is just its `o` line.
- Decoding a whole file has no size limit, and takes memory by the grid's size, which `info` shows
  beforehand. So 5 KB of level tiles can take 1.9 GB.
- Heights are kept to three decimals. If a grid has more, they're dropped and a thousandth of the
  tolerance is set aside for that, so a tolerance of 0 is refused. `compare` then starts at 0.001,
  and adds that thousandth to its worst error.
- One UTF-8 byte order mark is skipped, at the very start of an ASCII grid.
- In telling whether `ncols` and `nrows` look swapped, a line ends at an LF, a CR or both. Lines with no
  sample don't count, and samples that follow the header on its last line do. That refusal comes before
  any for a hole or a bad height, whose column and row would be wrong.
- Beside README.md's rules for holes, any nan matches a marker of nan, and a marker that's no number,
  or is too large for a float, matches the same word in any case. Only 0 to 9 count as a marker's digits.
  A hole's decimals never count as dropped.
- A tolerance and a `--fill` height have at most three decimals. A filled sample is ordinary ground
  from then on.
- A vertex's height is rounded by at most half the tolerance, to a multiple of the step that `info`
  prints. So level ground may come back a little above or below its true height, and a height near
  ±1,000,000 may come back beyond what `encode` accepts.
- A grid's place on the map is kept, and written back as its southwest corner. A grid that doesn't say
  is at 0,0 with cells of size 1. One whose far corner would overflow a float is refused, and so is one
  with a `cellsize`, `dx` or `dy` that isn't above 0, even if another of those overrides it.
- A tile file has to be a real file and not a pipe.
- An output file is written whole or not at all, and never replaces the command's input. A run that's
  interrupted or killed can leave a hidden `.saving~` file beside it, until that output is next written.
