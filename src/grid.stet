// An elevation grid.
import ./geometry { Point }
import ./height { Height }

// The number of columns or rows. It takes two of each to make a triangle.
pub type Count = Int where 2 <= it < 1 << 31

// Where the grid is on a map, which is only passed on. Each sample is in the middle of a map cell,
// and `west` and `south` are the outer sides of those cells.
pub data Placement {
  west: F64 = 0.0,
  south: F64 = 0.0,
  cell_width: F64 = 1.0,
  cell_depth: F64 = 1.0,
}

// Whether every cell of a grid of that size has a place that a float can hold.
pub fn Placement.is_finite(self, columns: Count, rows: Count) -> Bool {
  (@west + F64(columns) * @cell_width).is_finite()
    and (@south + F64(rows) * @cell_depth).is_finite()
}

// Which samples are holes, by their index among a grid's heights.
//
// The list ends at the last hole, so a grid without any pays nothing, and equal sets are `==`.
pub type HoleSet { is_hole: List<Bool> = [] }

pub fn HoleSet.new() -> HoleSet { HoleSet {} }

pub inline fn HoleSet.has(self, index: Int) -> Bool { @is_hole.get(index) == true }

// Adds a hole that comes after all of these. A call for each would slow the reading of SRTM voids.
pub inline fn HoleSet.push(edit self, index: Size) {
  require index >= @is_hole.size

  @is_hole.grow_to(index, false)
  @is_hole.push(true)
}

// Adds the holes of a stretch of samples that starts at `start`, after all of these.
pub fn HoleSet.append(edit self, later: HoleSet, start: Size) {
  require start >= @is_hole.size

  if later.is_hole.is_empty() { return }
  @is_hole.grow_to(start, false)
  @is_hole.extend(later.is_hole)
}

// The heights are row by row from the north. `has_dropped_decimals` says that some had more than
// three, so they may be up to a thousandth away from the originals.
//
// A hole has 0 for its height, which is a multiple of anything, and so has no say in the step that
// heights are rounded to.
pub data Grid {
  columns: Count,
  rows: Count,
  heights: List<Height>,
  holes: HoleSet = HoleSet(),
  has_dropped_decimals: Bool = false,
  placement: Placement = Placement {},
}
  where heights.size == columns * rows,
    holes.is_hole.size <= heights.size,
    every at in 0..holes.is_hole.size { not holes.is_hole[at] or heights[at] == 0 }

pub fn Grid.hole_count(self) -> Size { @holes.is_hole.count(is_hole => is_hole) }

pub spec fn Grid.lacks(self, x: Int, y: Int) -> Bool {
  @holes.is_hole.get(y * @columns + x) == true
}

pub spec fn Grid.lacks_nothing(self) -> Bool { not @holes.is_hole.has(true) }

pub inline fn Grid.has_hole_at(self, sample: Point) -> Bool {
  claim result == @lacks(sample.x, sample.y)

  @holes.has(sample.y * @columns + sample.x)
}

// What to do with the samples that have no data, as a grid is read.
pub type OnHole = refuse | fill(Height) | keep

// Returns the height for the missing sample at that index, or none if it's refused. One that's kept
// is added to `holes`.
pub inline fn OnHole.apply(self, index: Size, edit holes: HoleSet) -> Height? {
  match self {
    :refuse => none
    :fill(filler) => filler
    :keep => {
      holes.push(index)
      0
    }
  }
}

// Why a file isn't a grid. Columns and rows count from 0.
pub type Invalid =
  | bad_header(key: Text)
  | missing_header(key: Text)
  | not_positive(key: Text)
  | one_axis(given: Text, missing: Text)
  | placed_twice(corner: Text, center: Text)
  | garbled_marker
  | too_small
  | not_square
  | not_srtm_size
  | off_map
  | swapped(columns: Int, rows: Int)
  | bad_height(column: Int, row: Int)
  | missing_height(column: Int, row: Int)
  | wrong_count(expected: Int, found: Int)

pub Invalid is Shown {
  fn text(self) -> Text {
    match self {
      :bad_header(key) => "the header's {key} is repeated or has a bad value"
      :missing_header(key) => "it isn't an ESRI ASCII grid, as it has no {key}"
      :not_positive(key) => "the header's {key} has to be above 0"
      :one_axis(given, missing) => "the header has {given}, but no {missing}"
      :placed_twice(corner, center) => "the header has both {corner} and {center}"
      :garbled_marker =>
        "the header's nodata_value has a digit, but isn't a plain number such as -9999"
      :too_small => "a grid needs at least 2 columns and 2 rows"
      :not_square => "its size isn't that of a square of 16-bit heights"
      :not_srtm_size => "its size is wrong for an SRTM file, so it may be cut short"
      :off_map => "its position or cell size is too large"
      :swapped(columns, rows) =>
        "the header's ncols and nrows look swapped, as there are {columns} lines of {rows} heights"
      :bad_height(column, row) =>
        "column {column} of row {row} isn't a height from -1000000 to 1000000"
      :missing_height(column, row) => "column {column} of row {row} has no data, so give it a height with --fill, or use --keep-holes"
      :wrong_count(expected, found) => "expected {expected} heights, but found {found}"
    }
  }
}
