// Which of a tile's samples are holes, and how that's written.
//
// Taken row by row, the samples are runs of holes and of real ones in turn. One bit says whether
// the first is a hole. Then comes each run's length, as a correction to that of the last run of its
// kind, or at first to the number of samples. So a hole costs bits by its outline, and a tile
// that's all of one kind takes two. Each correction has a new coder, since a long run says nothing
// about the next.
import cursor/low_bits { Reader, Writer }
import ./bit_stream
import ./corrections { Coder }
import ./geometry { Extent, Point, Triangle }
import ./grid { Grid }

// `is_hole` has a place for every sample, unless the whole grid has no hole. Then it's empty, and
// takes no bits.
pub type Holes { columns: Columns = 0, is_hole: List<Bool> = [] }
type Columns = Int where 0 <= it <= geometry.max_tile_size + 1

pub type BadRun {}

// Returns those of any tile of a grid that has none.
pub fn Holes.new() -> Holes { Holes {} }

// Returns those of the tile that starts at `origin`, in a grid that has some.
pub fn Holes.under(grid: Grid, origin: Point, extent: Extent) -> Holes {
  var is_hole = List.filled(extent.sample_count(), false)
  for y in 0..extent.depth + 1 {
    for x in 0..extent.width + 1 {
      point = Point { x, y }
      is_hole[extent.index_of(point)] = grid.has_hole_at(origin.plus(point))
    }
  }

  Holes { columns: extent.width + 1, is_hole }
}

pub inline fn Holes.has(self, point: Point) -> Bool {
  not @is_hole.is_empty() and @is_hole[point.y * @columns + point.x]
}

// Whether any sample in a triangle or on its sides is a hole.
pub inline fn Holes.touch(self, triangle: Triangle) -> Bool {
  not @is_hole.is_empty() and @has_sample_on(triangle, is_hole: true)
}

// Whether they all are.
pub fn Holes.cover(self, triangle: Triangle) -> Bool {
  not @has_sample_on(triangle, is_hole: false)
}

fn Holes.has_sample_on(self, triangle: Triangle, is_hole: Bool) -> Bool {
  (top, bottom) = triangle.row_span()
  for y in top..bottom + 1 {
    (left, right) = triangle.column_span(y)
    for x in left..right + 1 {
      if @has(Point { x, y }) == is_hole { return true }
    }
  }

  false
}

pub fn Holes.write(self, edit out: Writer) {
  first = @is_hole.first() else return
  bit_stream.put(edit out, Int(first), 1)

  var done = 0, expected = @is_hole.size, previous = @is_hole.size
  while done < @is_hole.size {
    run = run_from(@is_hole, done)
    var coder = Coder()
    coder.write(edit out, i32(run - expected))
    done += run
    (expected, previous) = (previous, run)
  }
}

// Reads those of a tile of a grid that has some.
pub fn Holes.read(edit input: Reader, extent: Extent) -> Holes {
  size = extent.sample_count()
  var is_hole = List<Bool>(), expected = size, previous = size
  var is_in_hole = bit_stream.read(edit input, 1) == 1
  is_hole.reserve(size)
  while is_hole.size < size {
    var coder = Coder()
    run = expected + coder.read(edit input)
    if not (0 < run <= size - is_hole.size) { fail BadRun {} }
    is_hole.grow_by(run, is_in_hole)
    is_in_hole = not is_in_hole
    (expected, previous) = (previous, run)
  }

  Holes { columns: extent.width + 1, is_hole }
}

// Returns how many samples in a row are of one kind.
fn run_from(is_hole: [Bool], start: Int) -> Int {
  is_hole[start..].find(not is_hole[start]) else (is_hole.size - start)
}
