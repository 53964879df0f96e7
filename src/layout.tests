test "tiles share their edges, and the last ones stop at the border" {
  layout = Layout { columns: 9, rows: 6, tile_size: 4 }
  expect layout.tile_columns() == 2 and layout.tile_rows() == 2
  expect layout.tile_at(Point { x: 1, y: 1 }) == 3
  expect layout.tile_at(Point { x: 2, y: 0 }) is none
  expect layout.origin_of(3) == Point { x: 4, y: 4 }
  expect layout.extent_of(3) == Extent { size: 4, width: 4, depth: 1 }
}
