// Small grids for tests.
import ./geometry { TileSize }
import ./grid { Grid, HoleSet }
import ./height { Height }
import ./layout { Layout }

// The start of the smallest ASCII grid.
pub const two_by_two = "ncols 2\nnrows 2\n"

pub type Side = Int where 2 <= it <= 20

// A slope with a few bumps. Ground that's random all over would be split all the way down, and
// force nothing.
pub data Landscape {
  columns: Side,
  rows: Side,
  has_large_tiles: Bool,
  east_slope: i8,
  bumps: List<(u16, i16)>,
}

pub fn Landscape.grid(self) -> Grid {
  var heights = List.filled_by(@columns * @rows, at => Height(at % @columns * @east_slope))
  for (place, bump) in @bumps { heights[Int(place) * 37 % heights.size] = Height(bump) }
  Grid { columns: @columns, rows: @rows, heights }
}

pub fn Landscape.tile_size(self) -> TileSize {
  if @has_large_tiles { 8 } else { 4 }
}

pub fn Landscape.layout(self) -> Layout {
  Layout { columns: @columns, rows: @rows, tile_size: @tile_size() }
}

// A landscape with some round holes, or else with ground only there. Half of them are one sample.
pub data Survey { landscape: Landscape, spots: List<(u16, u8)>, is_clipped: Bool }

pub fn Survey.grid(self) -> Grid {
  grid = @landscape.grid()
  with_holes(
    grid,
    at => @is_clipped != @spots.any(((place, size)) => {
      center = Int(place) * 37 % grid.heights.size
      (east, south) =
        (at % grid.columns - center % grid.columns, at / grid.columns - center / grid.columns)
      east * east + south * south <= if size % 2 == 0 { 0 } else { Int(size) % 50 }
    }),
  )
}

pub fn with_holes(grid: Grid, is_missing: fn(Int) -> Bool) -> Grid {
  var heights = copy grid.heights, holes = HoleSet()
  for at, edit height in heights {
    if is_missing(at) {
      holes.push(at)
      height = 0
    }
  }

  Grid { ..grid, heights, holes }
}
