// Which of a tile's samples are holes, and how that's written.
//
// Taken row by row, the samples are runs of holes and of real ones in turn. One bit says whether
// the first is a hole. Then comes each run's length, as a correction to that of the last run of its
// kind, or at first to the number of samples. So a hole costs bits by its outline, and a tile
// that's all of one kind takes two. Each correction has a new coder, since a long run says nothing
// about the next.
import cursor/low_bits { Reader, Writer }
import ./bit_stream { has_number, has_written, source }
import ./corrections { Coder }
import ./geometry { Extent, Point, Triangle }
import ./grid { Grid }

part proofs/holes

// `is_hole` has a place for every sample, unless the whole grid has no hole. Then it's empty, and
// takes no bits.
pub type Holes { columns: Columns = 0, is_hole: List<Bool> = [] }
type Columns = Int where 0 <= it <= geometry.max_tile_size + 1

pub type BadRun {}

// Whether one of the tile's samples is a hole.
pub spec fn Holes.includes(self, point: Point) -> Bool {
  opaque
  @is_hole.get(point.y * @columns + point.x) == true
}

// Whether these could belong to a tile of that extent, in a grid that has holes or one that hasn't.
pub spec fn Holes.are_for(self, extent: Extent, has_holes: Bool) -> Bool {
  if has_holes {
    @columns == extent.width + 1 and @is_hole.size == extent.sample_count()
  } else {
    self == Holes()
  }
}

pub spec fn Holes.suit(self, extent: Extent) -> Bool {
  @are_for(extent, true) or @are_for(extent, false)
}

// Whether these are just the grid's holes, in the tile that starts at `origin`.
pub spec fn Holes.are_under(self, grid: Grid, origin: Point, extent: Extent) -> Bool {
  every point: Point {
    if extent.has(point) {
      @includes(point) == grid.lacks(origin.x + point.x, origin.y + point.y)
    }
  }
}

// Returns those of any tile of a grid that has none.
pub fn Holes.new() -> Holes { Holes {} }

// Returns those of the tile that starts at `origin`, in a grid that has some.
pub fn Holes.under(grid: Grid, origin: Point, extent: Extent) -> Holes {
  claim result.are_for(extent, true) and result.are_under(grid, origin, extent)

  var is_hole = List.filled(extent.sample_count(), false)
  for y in 0..extent.depth + 1 {
    invariant is_copied_above(grid, origin, extent, is_hole, y)

    for x in 0..extent.width + 1 {
      point = Point { x, y }
      is_hole[extent.index_of(point)] = grid.has_hole_at(origin.plus(point))
    }
  }

  Holes { columns: extent.width + 1, is_hole }
}

// Whether the tile's grid has any hole. If it hasn't, no sample needs to be looked at.
pub inline fn Holes.are_possible(self) -> Bool { not @is_hole.is_empty() }

pub inline fn Holes.has(self, point: Point) -> Bool {
  claim result == @includes(point)

  @are_possible() and @is_hole[point.y * @columns + point.x]
}

// Whether every sample in a triangle or on its sides is of that kind.
pub spec fn Holes.is_all(self, triangle: Triangle, is_hole: Bool) -> Bool {
  every point: Point {
    if triangle.contains(point.x, point.y) { @includes(point) == is_hole }
  }
}

// Whether any sample in a triangle or on its sides is a hole.
pub inline fn Holes.touch(self, triangle: Triangle) -> Bool {
  claim if triangle.is_aligned() { result != @is_all(triangle, is_hole: false) }

  @are_possible() and @has_sample_on(triangle, is_hole: true)
}

// Whether they all are.
pub fn Holes.cover(self, triangle: Triangle) -> Bool {
  claim if triangle.is_aligned() { result == @is_all(triangle, is_hole: true) }

  not @has_sample_on(triangle, is_hole: false)
}

fn Holes.has_sample_on(self, triangle: Triangle, is_hole: Bool) -> Bool {
  claim if triangle.is_aligned() { result != @is_all(triangle, not is_hole) }

  (top, bottom) = triangle.row_span()
  for y in top..bottom + 1 {
    invariant every point: Point {
      if triangle.is_aligned() and triangle.contains(point.x, point.y) and point.y < y {
        @includes(point) != is_hole
      }
    }

    (left, right) = triangle.column_span(y)
    for x in left..right + 1 {
      invariant every point: Point {
        if point.y == y and left <= point.x < x { @includes(point) != is_hole }
      }

      if @has(Point { x, y }) == is_hole { return true }
    }
  }

  false
}

// If `data` has these from bit `at` on, returns where they end.
pub spec fn Holes.end_in(self, data: [u8], at: Int) -> Int? {
  opaque
  first = @is_hole.first() else return at
  if not has_number(data, at, 1, Int(first)) { return none }
  end_of_runs(@is_hole, 0, @is_hole.size, @is_hole.size, data, at + 1)
}

pub fn Holes.write(self, edit out: Writer) {
  spec start = (old out).position()
  claim every data: List<u8> {
    if has_written(data, out) {
      has_written(data, old out) and @end_in(data, start) == out.position()
    }
  }

  first = @is_hole.first() else return
  bit_stream.put(edit out, Int(first), 1)

  var done = 0, expected = @is_hole.size, previous = @is_hole.size
  while done < @is_hole.size {
    invariant every data: List<u8> {
      if has_written(data, out) {
        has_written(data, old out)
          and @end_in(data, start)
            == end_of_runs(@is_hole, done, expected, previous, data, out.position())
      }
    }

    run = run_from(@is_hole, done)
    var coder = Coder()
    coder.write(edit out, i32(run - expected))
    done += run
    (expected, previous) = (previous, run)
  }
}

// Reads those of a tile of a grid that has some.
pub fn Holes.read(edit input: Reader, extent: Extent) -> Holes {
  spec data = source(old input)
  spec start = old input.position
  claim never panics
  claim terminates
  claim source(input) == data
  claim if succeeds { result.are_for(extent, true) }
  claim every written: Holes {
    if written.are_for(extent, true) and written.end_in(data, start) is some(end) {
      succeeds and result == written and input.position == end
    }
  }

  size = extent.sample_count()
  var is_hole = List<Bool>(), expected = size, previous = size
  var is_in_hole = bit_stream.read(edit input, 1) == 1
  is_hole.reserve(size)
  while is_hole.size < size {
    decreases size - is_hole.size
    invariant source(input) == data
      and is_hole.size <= size
      and 0 < expected <= size
      and 0 < previous <= size
    invariant every written: Holes {
      if written.are_for(extent, true) and written.end_in(data, start) is some(end) {
        written.go_on_from(is_hole, is_in_hole)
          and end_of_runs(written.is_hole, is_hole.size, expected, previous, data, input.position)
            == end
      }
    }

    var coder = Coder()
    run = expected + coder.read(edit input)
    if not (0 < run <= size - is_hole.size) { fail BadRun {} }
    is_hole.grow_by(run, is_in_hole)
    is_in_hole = not is_in_hole
    (expected, previous) = (previous, run)
  }

  Holes { columns: extent.width + 1, is_hole }
}

// Returns how many samples in a row are of one kind.
fn run_from(is_hole: [Bool], start: Int) -> Int {
  require 0 <= start < is_hole.size
  claim result == run_size(is_hole, start)

  is_hole[start..].find(not is_hole[start]) else (is_hole.size - start)
}
