import ./geometry { TileSize }
import ./grid { Grid }
import ./height { Height, Tolerance }
import ./landscapes { Landscape, Survey, with_holes }
import ./plain { Corners }
import ./rounding

// Returns the triangles of all the tiles, where they are in the grid.
fn refined(grid: Grid, layout: Layout, tolerance: Tolerance) -> List<Corners> {
  var triangles = List<Corners>()
  for tile, mesh in meshes(
    layout,
    ground.under_tiles(grid, layout, rounding.step_for(tolerance, 1), tolerance),
  ) {
    origin = layout.origin_of(tile)
    for triangle in mesh.triangles() {
      triangles.push(Triangle { ..triangle, apex: triangle.apex.plus(origin) }.corners())
    }
  }

  triangles
}

fn expect_coarsest(grid: Grid, layout: Layout, tolerance: Tolerance) {
  step = rounding.step_for(tolerance, 1)
  expected = plain.coarsest_mesh(grid.columns - 1, grid.rows - 1, layout.tile_size, corners => {
    samples = plain.samples_in(corners)
    holes = samples.count(sample => grid.has_hole_at(sample))
    if holes > 0 { return holes == samples.size or plain.is_half_cell(corners) }
    plain.is_close(
      corners,
      tolerance,
      point => rounding.level_of(grid.heights[point.y * grid.columns + point.x], step) * step,
      point => grid.heights[point.y * grid.columns + point.x],
    )
  })

  triangles = refined(grid, layout, tolerance)
  expect triangles.size == expected.size and Set.of(triangles) == Set.of(expected)
}

test "a sloping plain needs two triangles for each tile" {
  grid = Grid { columns: 17, rows: 9, heights: List.filled_by(17 * 9, at => Height(at * 1000)) }
  expect refined(grid, Layout { columns: 17, rows: 9, tile_size: 8 }, 0).size == 4
}

test "a bump beside a seam forces splits in the next tile" {
  var heights = List<Height>.filled(17 * 9, 0)
  heights[3 * 17 + 6] = 100
  triangles = refined(
    Grid { columns: 17, rows: 9, heights },
    Layout { columns: 17, rows: 9, tile_size: 8 },
    0,
  )
  expect plain.is_joined(triangles)
  expect triangles.count(corners => corners.any(corner => corner.x > 8)) > 2
}

test "one spike can set off splits from tile to tile, in any direction" {
  // Each tile's two triangles fit, but only just, so any other vertex spoils that.
  var heights = List.filled_by(17 * 17, at => {
    Height(
      if at % 17 % 4 == 0 and at / 17 % 4 == 0 { 0 } else if at * at % 7 < 2 { 10 } else { -10 }
    )
  })

  layout = Layout { columns: 17, rows: 17, tile_size: 4 }
  expect refined(Grid { columns: 17, rows: 17, heights }, layout, 10).size == 32

  heights[each(1, 15) * 17 + each(1, 15)] = 500
  grid = Grid { columns: 17, rows: 17, heights }
  expect refined(grid, layout, 10).size > 300
  expect_coarsest(grid, layout, 10)
}

test "a bump far along a seam forces splits in the next tile, at the larger tile sizes too" {
  // The second tile is to the east or the south, and the bump is on either side of the seam.
  (size, is_south) = (each(256, 1024), each(false, true))
  (across, along) = (size + each(-1, 1), size - 3)
  (columns, rows) = if is_south { (size + 1, size + 17) } else { (size + 17, size + 1) }
  var heights = List<Height>.filled(columns * rows, 0)
  heights[if is_south { across * columns + along } else { along * columns + across }] = 100

  layout = Layout { columns, rows, tile_size: TileSize(size) }
  expect plain.covers(refined(Grid { columns, rows, heights }, layout, 0), columns - 1, rows - 1)
}

test "the tiles make the coarsest joined mesh that fits" (landscape: Landscape, tolerance: u8) {
  expect_coarsest(landscape.grid(), landscape.layout(), tolerance)
}

test "a hole's outline is split down to half cells, and nothing else for its sake" (
  survey: Survey,
  tolerance: u8,
) {
  expect_coarsest(survey.grid(), survey.landscape.layout(), tolerance)
}

test "one hole or one real sample is found wherever it is, even in ground at height 0" {
  (place, is_rock) = (each(0..10 * 6), each(false, true))
  level = Grid { columns: 10, rows: 6, heights: List<Height>.filled(10 * 6, 0) }
  grid = with_holes(level, at => (at == place) != is_rock)
  expect_coarsest(grid, Layout { columns: 10, rows: 6, tile_size: 4 }, 1000)
}
