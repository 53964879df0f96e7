# Reviews

## 2027-01-07, of b1689f1
No bug found.

### What I tried
- About 11,000 random grids against an exact checker of my own, with thin shapes, extreme heights, dropped
  decimals, and holes kept or filled. It checked SPEC.md's three rules, the holes, `compare`'s numbers,
  a lone tile against the whole, its place on the map, and `--nodata`, with some 3,000 refusals.
- About 120 odd spellings of heights, markers, headers, options and `.hgt` names.
- Every cut and every flipped bit of a small file with holes, and tiles mixed from two files.
- Links, pipes, the program piped into itself, a write that fails partway, an interrupt, an input that's
  replaced while it's read, and eight runs that write one file at once.
- 200 grids encoded by each of two older builds. They decode as they did, and `--nodata` works on them.
- Seven kinds of 3601 × 3601 grid at three tile sizes, and grids of 2 × 2,000,000 both ways. No run took
  over 2.3 s. A 2 GB grid of 21601 × 21601 encoded in 26 s and 5.6 GB, and came back exactly at `-t 0`.

### For the owner to decide
I saw each of these, and each could hurt a user. The first five give wrong ground with exit 0 and no
warning. README.md or NOTES.md allows all but the second, which neither mentions.

1. **Plain `decode` can write real ground that reads back as a hole.** The 2 × 2 grid
   `-9998 -9990 -9981 -9972` at `-t 2` decodes with -9999 first, and no `nodata_value`. Encoding that
   with `--fill 0` turns the trench into sea level. The original had no -9999, so its user has no reason
   to follow README.md's advice. `--nodata -9999` refuses this very clash. Should plain `decode` warn?
2. **An ASCII grid is taken if it has the right count of numbers, however they're laid out.** One that's
   cut inside its last number, `1201 1202 1203 12`, gets a corner at 12. One with `ncols` and `nrows`
   swapped is scrambled: the rows `1 2 3` and `4 5 6` come back as `1 2`, `3 4` and `5 6`. The format
   demands neither a last newline nor a line for each row, so a refusal would hit some good files too.
3. **A marker that's nearly a number matches no number.** Under `nodata_value -9999,0`, each `-9999`
   becomes a pit. So it does if the marker has quotes, a Unicode minus or a no-break space after it.
   Should a marker that has digits but isn't a number be refused?
4. **A cut `.hgt` file can be read as a smaller, scrambled grid.** A 3601 × 3601 file passed as
   1201 × 1201 when cut to 2,884,802 bytes, and as 1024 × 1024 when named plot.hgt and cut to 2 MiB.
5. **Version 1 files still mix.** The first tile of one and the second of another decoded as one grid,
   since their headers and seam were the same. The same mix in version 2 is refused.
6. **`--nodata 0` can be refused for a grid that has no height of 0, and no hole.** `1 2 3 4` at `-t 5`
   is rounded to `0 0 5 5`. So the ticket's old viewer can be denied any low coast, and not only a shore
   at exactly 0. This bears on the open question in NOTES.md.
7. **`info` passes a file that's cut short,** as long as its header is whole. So it's no check of a download.
8. **A tiny file can take a lot of memory.** 3.5 KB of level tiles took 1.2 GB to decode whole.
9. **`encode` can refuse what `decode` wrote.** A height of 1000000 at `-t 16` comes back as 1000008.

## 2027-01-07, of fa26db0
No bug found. The code is the same as in the review above, so I looked where that one didn't.

### What I tried
- Rule 4 of NOTES.md: about 9,000 grids against a model of my own of the coarsest mesh, at every tile size,
  with ragged borders and holes. The step, every vertex and every face matched, and each face points up.
- About 110,000 forged tile files with right checksums, of all three versions. Those that decoded went
  through both writers and the `--nodata` search, which the no-crash proof leaves out. None crashed or hung.
- 150 ASCII grids that are read in several pieces, half with holes at the cuts between pieces. The heights,
  holes and each refusal's column and row were right. One, three and four cores gave the same bytes.
- 1,500 grids through all four commands, against the builds from before `--keep-holes` and before
  `--nodata`. Every output was the same, byte for byte.
- Long, odd and non-UTF-8 file names, roundabout paths from `-o` to the input, a full or closed standard
  output, pipes that stall for up to a minute, and inputs that are overwritten in place as they're read.
- About 70 odd markers, headers and `.hgt` names.
- 3601 × 3601 grids made to force splits from tile to tile, at four tile sizes. No run took over 2.8 s.
- Files past 4 GB. A 4.4 GB ASCII grid encoded in 12 s and came back exactly. Its 17 GB model took 23 s.

### For the owner to decide
I saw each of these, and each gives exit 0 and no warning. The nine above still stand.

1. **An `.hgt` file that has its full size but isn't fully written is taken as ground.** Some downloaders
   set the size first. A 1201 × 1201 N47E011.hgt with zeros after its first 1,000,000 bytes came back with
   its south at sea level. One that was being overwritten in place came back part old and part new, in 19
   of 8,477 runs. The format has no checksum, so this may only call for a word in README.md.
2. **Three real corners don't always get a face.** With `--keep-holes`, the 2 × 2 grid `1 -9999 3 4` has one
   face, but its mirror image `-9999 2 3 4` has none, since the cell's fixed diagonal ends at the hole. The
   given cases demand this. But "the half cells whose three corners are real", in README.md and rule 3 of
   NOTES.md, reads as if both had a face. Should they say that each cell is only ever halved one way?
3. **A tiny marker turns sea level into holes.** Under `nodata_value 2.2250738585072014e-308`, the smallest
   normal 64-bit float, `5 0 7 8` with `--fill 100` comes back as `5 100 7 8`. README.md's rule allows it,
   since that marker rounds to a 32-bit 0. Should a marker that isn't 0 ever match 0?
4. **A hole that's printed with fewer decimals than its marker becomes ground.** Under `nodata_value -999.9`,
   the sample `-1000` is a pit, even with `--keep-holes`. README.md's rule allows it.
5. **Half a place on the map is made up, and a whole one can be dropped.** `dx 30` with no `dy` or `cellsize`
   comes back as `dx 30` and `dy 1`. N47E011.hgt, read through a link named current.hgt or renamed to
   srtm_N47E011.hgt, comes back at 0,0 with cells of size 1.
6. **`encode -t 0 -t 5` keeps only the last tolerance,** though `compare` takes both. So `1 2 3 4` comes back
   as `0 0 5 5`. Likewise `decode` writes only the last `--tile`. Should a repeat be a wrong option?
