// Compares tolerances by encoding a grid at each, and measuring what's decoded from the result.
import parallel
import unicode
import ./geometry { Point, TileSize }
import ./grid { Grid }
import ./height { Tolerance }
import ./surface { Surface }
import ./terrain { Terrain }

// `worst_error` is in thousandths, rounded up. It allows for any decimals that were dropped.
pub data Outcome { tolerance: Tolerance, worst_error: Int, triangles: Int, bytes: Size }

pub fn measure(grid: Grid, tolerance: Tolerance, tile_size: TileSize) -> Outcome {
  (file, decoded) = terrain.round_trip(grid, tolerance, tile_size)
  tiles = parallel.filled_by(decoded.tiles.size, number => measure_tile(grid, decoded, number))

  var worst_error = 0
  for tile in tiles { worst_error = max(worst_error, tile.worst_error) }
  Outcome {
    tolerance,
    worst_error: worst_error + Int(grid.has_dropped_decimals),
    triangles: tiles.sum(tile => tile.triangles),
    bytes: file.size,
  }
}

type TileOutcome { worst_error: Int, triangles: Int }

fn measure_tile(grid: Grid, decoded: Terrain, number: Int) -> TileOutcome {
  (tile, origin) = (decoded.tiles[number], decoded.origin_of(number))
  heights = Surface(tile)
  var worst = 0
  for y in 0..=heights.extent.depth {
    for x in 0..=heights.extent.width {
      if tile.holes.has(Point { x, y }) { continue }
      real = Int(grid.heights[(origin.y + y) * grid.columns + origin.x + x])
      worst = max(worst, (heights.scaled_height_at(Point { x, y }) - real * surface.scale).abs())
    }
  }

  var triangles = 0
  for triangle in tile.mesh.triangles() { triangles += Int(tile.keeps(triangle)) }
  TileOutcome { worst_error: worst.ceil_div(surface.scale), triangles }
}

// The tolerances to compare if the user names none, starting with the finest that the grid allows.
pub fn default_tolerances(grid: Grid) -> List<Tolerance> {
  [Int(grid.has_dropped_decimals), 500, 1000, 2000, 5000, 10_000, 20_000, 50_000]
}

pub fn report(grid: Grid, outcomes: [Outcome]) -> Text {
  var rows: List<List<Text>> = [["tolerance", "worst error", "triangles", "bytes", "bits/sample"]]
  for outcome in outcomes {
    rows.push([
      height.text(outcome.tolerance),
      height.text(outcome.worst_error),
      outcome.triangles.with_commas(),
      outcome.bytes.with_commas(),
      (8.0 * F64(outcome.bytes) / F64(grid.heights.size)).to_fixed(3),
    ])
  }

  unicode.format_table(rows, [unicode.Align.right; 5])
}
