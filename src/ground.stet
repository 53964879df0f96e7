// The heights and holes under one tile, and the test of whether a triangle suits them.
import ./geometry { Extent, Point, Triangle }
import ./grid { Grid }
import ./height { Height, Tolerance }
import ./holes { Holes }
import ./layout { Layout }
import ./rounding { Step }

// `heights` starts at the tile's (0, 0), and has `stride` samples from one row to the next.
pub data Ground {
  heights: [Height],
  stride: Size,
  step: Step,
  tolerance: Tolerance,
  holes: Holes = Holes(),
}

pub fn under_tiles(grid: Grid, layout: Layout, step: Step, tolerance: Tolerance) -> List<Ground> {
  proved require layout.columns == grid.columns, layout.rows == grid.rows
  claim result.size == layout.tile_count()
  claim every tile, ground in result { ground.covers(layout.extent_of(tile)) }
  claim every tile, ground in result {
    ground.holes.are_for(layout.extent_of(tile), grid.hole_count() > 0)
  }

  claim every tile, ground in result {
    ground.is_under(grid, layout, tile) and ground.step == step and ground.tolerance == tolerance
  }

  has_holes = grid.hole_count() > 0
  List.filled_by(layout.tile_count(), tile => {
    origin = layout.origin_of(tile)
    heights = grid.heights[origin.y * grid.columns + origin.x..]
    holes = if has_holes { Holes.under(grid, origin, layout.extent_of(tile)) } else { Holes() }
    Ground { heights, stride: grid.columns, step, tolerance, holes }
  })
}

// Whether there's a height for each of an extent's samples, and the holes are for that extent.
pub spec fn Ground.covers(self, extent: Extent) -> Bool {
  extent.depth * @stride + extent.width < @heights.size and @holes.suit(extent)
}

// Whether these are the grid's heights and holes under that tile.
pub spec fn Ground.is_under(self, grid: Grid, layout: Layout, tile: Int) -> Bool {
  layout.has_tile(tile)
    and @holes.are_under(grid, layout.origin_of(tile), layout.extent_of(tile))
    and every point: Point {
      origin = layout.origin_of(tile)
      if layout.extent_of(tile).has(point) {
        grid.heights.get((origin.y + point.y) * grid.columns + origin.x + point.x) is some(height)
          and height == @real(point.x, point.y)
      }
    }
}

fn Ground.height_at(self, point: Point) -> Height { @heights[point.y * @stride + point.x] }

pub fn Ground.level_at(self, point: Point) -> Int {
  claim result * @step == @rounded(point.x, point.y) and rounding.is_in_range(result, @step)

  rounding.level_of(@height_at(point), @step)
}

pub spec fn Ground.real(self, x: Int, y: Int) -> Int { @heights.get(y * @stride + x) else 0 }

pub spec fn Ground.rounded(self, x: Int, y: Int) -> Int {
  (@real(x, y) + @step / 2).floor_div(@step) * @step
}

// Whether the weighted mean of a triangle's rounded corners is within the tolerance of a sample.
spec fn Ground.is_close(self, triangle: Triangle, x: Int, y: Int) -> Bool {
  Triangle { apex, leg } = triangle
  weighted = triangle.apex_weight(x, y) * @rounded(apex.x, apex.y)
    + triangle.first_weight(x, y) * @rounded(apex.x + leg.x, apex.y + leg.y)
    + triangle.second_weight(x, y) * @rounded(apex.x - leg.y, apex.y + leg.x)
  whole = triangle.whole_weight()
  (@real(x, y) - @tolerance) * whole <= weighted <= (@real(x, y) + @tolerance) * whole
}

// Whether every sample in the triangle or on its sides is within the tolerance of the plane through
// its rounded corners.
pub spec fn Ground.is_close_to(self, triangle: Triangle) -> Bool {
  every y: Int {
    every x: Int {
      if triangle.contains(x, y) { @is_close(triangle, x, y) }
    }
  }
}

// Whether a triangle can stay whole. It has to be all holes, or else have none and fit.
pub spec fn Ground.is_suited_by(self, triangle: Triangle) -> Bool {
  @holes.is_all(triangle, is_hole: true)
    or @holes.is_all(triangle, is_hole: false) and @is_close_to(triangle)
}

pub inline fn Ground.allows(self, triangle: Triangle) -> Bool {
  proved require triangle.is_aligned()
  claim result == @is_suited_by(triangle)

  if @holes.touch(triangle) { @holes.cover(triangle) } else { @fits(triangle) }
}

// Whether a triangle is close enough to the heights. Unlike `allows`, this ignores holes.
pub fn Ground.fits(self, triangle: Triangle) -> Bool {
  proved require triangle.is_aligned()
  claim result == @is_close_to(triangle)

  [apex, first, second] = triangle.corners()
  leg = triangle.leg
  base = @level_at(apex) * @step
  first_rise = @level_at(first) * @step - base
  second_rise = @level_at(second) * @step - base

  // The plane's heights are whole numbers once they're multiplied by the square of a leg's length.
  scale = leg.x * leg.x + leg.y * leg.y
  east_slope = first_rise * leg.x - second_rise * leg.y
  south_slope = first_rise * leg.y + second_rise * leg.x
  allowed = @tolerance * scale

  (top, bottom) = triangle.row_span()
  for y in top..bottom + 1 {
    invariant every row in top..y {
      every x: Int {
        if triangle.contains(x, row) { @is_close(triangle, x, row) }
      }
    }

    (left, right) = triangle.column_span(y)
    var plane = base * scale + east_slope * (left - apex.x) + south_slope * (y - apex.y)
    for at, height in @heights[y * @stride + left..y * @stride + right + 1] {
      invariant plane
        == base * scale + east_slope * (left + at - apex.x) + south_slope * (y - apex.y)
      invariant every x in left..left + at { @is_close(triangle, x, y) }

      prove height == @real(left + at, y)
      prove @is_close(triangle, left + at, y) == ((plane - height * scale).abs() <= allowed)
      if (plane - height * scale).abs() > allowed { return false }
      plane += east_slope
    }
  }

  true
}
