import ./height { Height }
import ./landscapes { with_holes }

const small = Extent { size: 4, width: 3, depth: 2 }

fn holes_where(extent: Extent, is_hole: fn(Point) -> Bool) -> Holes {
  columns = extent.width + 1
  Holes {
    columns,
    is_hole: List.filled_by(extent.sample_count(), at => is_hole(Point {
      x: at % columns,
      y: at / columns,
    })),
  }
}

fn Holes.written(self) -> List<u8> {
  var out = Writer.new()
  @write(edit out)
  out.finish()
}

fn read_back(bytes: [u8], extent: Extent) -> Holes {
  var input = low_bits.reader(bytes)
  Holes.read(edit input, extent)
}

test "a tile has the holes of its own part of the grid" {
  // The last hole is in column 6 of row 1.
  level = Grid { columns: 8, rows: 3, heights: List<Height>.filled(24, 0) }
  grid = with_holes(level, at => at == 3 or at == 4 or at == 14)
  holes = Holes.under(grid, Point { x: 4, y: 0 }, small)
  (x, y) = (each(0..=3), each(0..=2))
  expect holes.has(Point { x, y }) == [(0, 0), (2, 1)].has((x, y))
}

test "every pattern of holes reads back" {
  for pattern in 0..1 << 12 {
    holes = holes_where(small, point => (pattern >> small.index_of(point)) & 1 == 1)
    expect read_back(holes.written(), small) == holes
  }
}

test "holes cost bits by their outline, and not their area" {
  largest = Extent { size: 1024, width: 1024, depth: 1024 }
  expect Holes().written().is_empty()
  expect holes_where(largest, _ => false).written() == [0b1_0]
  expect holes_where(largest, _ => true).written() == [0b1_1]

  // Its shore is 3,142 samples long.
  lake = holes_where(largest, point => (point.x - 512).pow(2) + (point.y - 512).pow(2) < 500 * 500)
  expect 8 * lake.written().size < 3 * 3142 and read_back(lake.written(), largest) == lake
}

test "a run that's empty, or goes past the tile's end, is refused" {
  var out = Writer.new(), coder = Coder()
  out.put(0, 1)
  coder.write(edit out, i32(each(-13, -12, 1)))
  expect read_back(out.finish(), small) fails BadRun {}
}
