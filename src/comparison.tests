import ./height { Height }
import ./landscapes { Landscape, with_holes }
import ./plain

// Two tiles of level ground, with a dip in the second.
fn dip() -> Grid {
  var heights = List<Height>.filled(9 * 5, 0)
  heights[2 * 9 + 7] = -1250
  Grid { columns: 9, rows: 5, heights }
}

test "the worst error is measured, and the size is the file's" {
  bytes = terrain.encode(dip(), 2000, 4).size
  expect measure(dip(), 2000, 4)
    == Outcome { tolerance: 2000, worst_error: 1250, triangles: 4, bytes }
  expect measure(dip(), 0, 4).worst_error == 0
  expect measure(Grid { ..dip(), has_dropped_decimals: true }, 2000, 4).worst_error == 1251
}

test "the worst error is never above the tolerance" (landscape: Landscape, tolerance: u8) {
  expect measure(landscape.grid(), tolerance, landscape.tile_size()).worst_error <= tolerance
}

test "the worst error is the least tolerance that all the triangles meet" (
  landscape: Landscape,
  tolerance: u8,
) {
  grid = landscape.grid()
  worst = measure(grid, tolerance, landscape.tile_size()).worst_error
  decoded = terrain.decode_bytes(terrain.encode(grid, tolerance, landscape.tile_size()))
  expect meets(grid, decoded, worst) and not meets(grid, decoded, worst - 1)
}

fn meets(grid: Grid, decoded: Terrain, tolerance: Int) -> Bool {
  every number, tile in decoded.tiles {
    origin = decoded.origin_of(number)
    tile.mesh.triangles().all(
      triangle => plain.is_close(
        triangle.corners(),
        tolerance,
        corner => tile.height_at(corner),
        point => grid.heights[(origin.y + point.y) * grid.columns + origin.x + point.x],
      )
    )
  }
}

test "an error on the last row or column counts too" {
  var heights = List<Height>.filled(5 * 5, 0)
  heights[each(4 * 5 + 1, 1 * 5 + 4)] = 30
  expect measure(Grid { columns: 5, rows: 5, heights }, 2000, 4).worst_error == 30
}

test "a mountain's heights can be measured" {
  expect measure(Grid { columns: 2, rows: 2, heights: [0, 0, 0, 8_848_000] }, 0, 4).worst_error == 0
}

test "so can any other heights" (heights: [Height; 30], tolerance: Tolerance) {
  expect measure(Grid { columns: 6, rows: 5, heights: copy heights[..] }, tolerance, 4).worst_error
    <= tolerance
}

test "a real sample on no triangle counts toward the worst error, and a hole doesn't" {
  // The step is 5 for 101 and 118 alone, so they round to 100 and 120.
  rocks = Grid { columns: 2, rows: 2, heights: [101_000, 118_000, 7, 7] }
  expect measure(with_holes(rocks, at => at > 1), 5000, 4)
    is Outcome { worst_error: 2000, triangles: 0, .. }
  expect measure(with_holes(rocks, _ => true), 5000, 4)
    is Outcome { worst_error: 0, triangles: 0, .. }
  expect measure(with_holes(rocks, at => at == 2), 0, 4)
    is Outcome { worst_error: 0, triangles: 1, .. }
}

test "the default tolerances suit a grid whose decimals were dropped" {
  expect default_tolerances(dip())[0] == 0
  expect default_tolerances(Grid { ..dip(), has_dropped_decimals: true })[0] == 1
}

test "the table's columns line up" {
  outcomes = [
    Outcome { tolerance: 0, worst_error: 0, triangles: 1_234_567, bytes: 4500 },
    Outcome { tolerance: 2500, worst_error: 2499, triangles: 4, bytes: 60 },
  ]

  expect report(dip(), outcomes) == """
    tolerance  worst error  triangles  bytes  bits/sample
            0            0  1,234,567  4,500      800.000
          2.5        2.499          4     60       10.667

    """
}
