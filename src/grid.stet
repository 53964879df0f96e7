// An elevation grid.
import ./geometry { Point }
import ./height { Height }

// The number of columns or rows. It takes two of each to make a triangle.
pub type Count = Int where 2 <= it < 1 << 31

// Where the grid is on a map, which is only passed on. Each sample is in the middle of a map cell,
// and `west` and `south` are the outer sides of those cells.
pub data Placement {
  west: F64 = 0.0,
  south: F64 = 0.0,
  cell_width: F64 = 1.0,
  cell_depth: F64 = 1.0,
}

// Whether every cell of a grid of that size has a place that a float can hold.
pub fn Placement.is_finite(self, columns: Count, rows: Count) -> Bool {
  (@west + F64(columns) * @cell_width).is_finite()
    and (@south + F64(rows) * @cell_depth).is_finite()
}

// The heights are row by row from the north. `is_cut` says that some had more than three decimals,
// so they may be up to a thousandth away from the originals.
//
// `is_hole` is in the same order, and may stop after the last hole. A hole has 0 for its height,
// which is a multiple of anything, and so has no say in the step that heights are rounded to.
pub data Grid {
  columns: Count,
  rows: Count,
  heights: List<Height>,
  is_hole: List<Bool> = [],
  is_cut: Bool = false,
  placement: Placement = Placement {},
}
  where heights.size == columns * rows,
    is_hole.size <= heights.size,
    every at in 0..is_hole.size { not is_hole[at] or heights[at] == 0 }

pub fn Grid.hole_count(self) -> Size { @is_hole.count(is_hole => is_hole) }

pub spec fn Grid.lacks(self, x: Int, y: Int) -> Bool { @is_hole.get(y * @columns + x) == true }

pub inline fn Grid.has_hole_at(self, sample: Point) -> Bool {
  claim result == @lacks(sample.x, sample.y)

  @is_hole.get(sample.y * @columns + sample.x) == true
}

// What to do with the samples that have no data, as a grid is read.
pub type OnHole = refuse | fill(Height) | keep

// Why a file isn't a grid. Columns and rows count from 0.
pub type Invalid =
  | bad_header(key: Text)
  | missing_header(key: Text)
  | not_positive(key: Text)
  | one_axis(given: Text, missing: Text)
  | placed_twice(corner: Text, center: Text)
  | garbled_marker
  | too_small
  | not_square
  | not_srtm_size
  | off_map
  | swapped(columns: Int, rows: Int)
  | bad_height(column: Int, row: Int)
  | missing_height(column: Int, row: Int)
  | wrong_count(expected: Int, found: Int)

pub Invalid is Shown {
  fn text(self) -> Text {
    match self {
      :bad_header(key) => "the header's {key} is repeated or has a bad value"
      :missing_header(key) => "it isn't an ESRI ASCII grid, as it has no {key}"
      :not_positive(key) => "the header's {key} has to be above 0"
      :one_axis(given, missing) => "the header has {given}, but no {missing}"
      :placed_twice(corner, center) => "the header has both {corner} and {center}"
      :garbled_marker =>
        "the header's nodata_value has a digit, but isn't a plain number such as -9999"
      :too_small => "a grid needs at least 2 columns and 2 rows"
      :not_square => "its size isn't that of a square of 16-bit heights"
      :not_srtm_size => "its size is wrong for an SRTM file, so it may be cut short"
      :off_map => "its position or cell size is too large"
      :swapped(columns, rows) =>
        "the header's ncols and nrows look swapped, as there are {columns} lines of {rows} heights"
      :bad_height(column, row) =>
        "column {column} of row {row} isn't a height from -1000000 to 1000000"
      :missing_height(column, row) => "column {column} of row {row} has no data, so give it a height with --fill, or use --keep-holes"
      :wrong_count(expected, found) => "expected {expected} heights, but found {found}"
    }
  }
}
