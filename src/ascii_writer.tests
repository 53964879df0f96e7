import ./ascii_grid { parse }
import ./geometry { TileSize }
import ./grid { Grid, Placement }
import ./height { Height }
import ./landscapes { Landscape, Survey }
import ./tile_files { text_of }

// Returns what `decode` prints for a grid's tile file.
fn decoded_text(grid: Grid, tolerance: u8, tile_size: TileSize) -> List<u8> {
  text_of(terrain.decode_bytes(terrain.encode(grid, tolerance, tile_size)))
}

test "with no tolerance, a grid comes back as it was" {
  cells = each("cellsize 0.25\n", "dx 2\ndy 3\n")
  text = "ncols 3\nnrows 2\nxllcorner -7.5\nyllcorner 40\n{cells}1 2.5 3\n-4 50 0.006\n"
  expect decoded_text(parse(text, :refuse), 0, 4) == text.bytes
}

test "each height that's written is within the tolerance" (landscape: Landscape, tolerance: u8) {
  original = landscape.grid()
  decoded = parse(decoded_text(original, tolerance, landscape.tile_size()), :refuse)
  expect decoded.columns == original.columns and decoded.rows == original.rows
  for at, height in original.heights { expect (decoded.heights[at] - height).abs() <= tolerance }
}

test "what's written has the same holes, and each real height within the tolerance" (
  survey: Survey,
  tolerance: u8,
) {
  original = survey.grid()
  decoded = parse(decoded_text(original, tolerance, survey.landscape.tile_size()), :keep)
  for at, height in original.heights {
    expect decoded.holes.has(at) == original.holes.has(at)
    expect (decoded.heights[at] - height).abs() <= tolerance
  }
}

test "a chosen marker changes only the holes and the header's last line" (
  survey: Survey,
  tolerance: u8,
  marker: Nodata,
) {
  file = terrain.encode(survey.grid(), tolerance, survey.landscape.tile_size())
  decoded = terrain.decode_bytes(file)
  plain = text_of(decoded).utf8_lossy()
  lines = plain.lines()
  rows = lines.last_items(survey.landscape.rows).join("\n").replace("-9999999", "{marker}")
  expect text_of(decoded, marker).utf8_lossy()
    == lines[..5].join("\n") + "\nnodata_value {marker}\n{rows}\n"
}

test "a grid of many tiles each way comes back as it was" {
  heights = List.filled_by(90 * 83, at => Height(at * at % 1009))
  grid = Grid { columns: 90, rows: 83, heights }
  expect parse(decoded_text(grid, 0, 4), :refuse) == grid
}

test "a tile that's written alone is its part of the grid, at the border too" {
  grid = Grid { columns: 8, rows: 6, heights: List.filled_by(8 * 6, at => Height(at * at)) }
  (x, y) = (each(0, 1), each(0, 1))
  text = text_of(terrain.decode_one_from_bytes(terrain.encode(grid, 0, 4), Point { x, y }))

  (columns, rows) = ([5, 4][x], [5, 2][y])
  expect parse(text, :refuse) == Grid {
    columns,
    rows,
    heights: List.filled_by(
      columns * rows,
      at => grid.heights[(4 * y + at / columns) * 8 + 4 * x + at % columns],
    ),
    placement: Placement { west: [0.0, 4.0][x], south: [1.0, 0.0][y] },
  }
}

test "if a grid is accepted, each of its tiles is written as a grid that can be read" {
  // Each axis in turn is placed by its corner or its center, with any of these numbers.
  numbers = [0.0, 30.0, 4e307, -4e307, F64.max_value(), -F64.max_value()]
  (start, cell) = (each(numbers), each(numbers))
  (start_key, cell_key) =
    each(("xllcorner", "dx"), ("xllcenter", "dx"), ("yllcorner", "dy"), ("yllcenter", "dy"))
  other_axis = if cell_key == "dx" { "yllcorner 0 dy 1" } else { "xllcorner 0 dx 1" }
  text = "ncols 10 nrows 10 {other_axis} {start_key} {start} {cell_key} {cell} " + "0 ".repeat(100)
  grid = parse(text, :refuse) catch _ {
    expect start.abs() > 30.0 or cell.abs() > 30.0 or cell == 0.0
    return
  }

  file = terrain.encode(grid, 0, 4)
  for number in 0..9 {
    alone = terrain.decode_one_from_bytes(file, Point { x: number % 3, y: number / 3 })
    expect parse(text_of(alone), :refuse) succeeds
  }
}
