import ./grid { Grid }
import ./height { Height }
import ./landscapes { Landscape, Survey, with_holes }
import ./layout { Layout }
import ./refine

const whole = Extent { size: 4, width: 4, depth: 4 }

fn flat_with(center: Height) -> List<u8> {
  var heights = List<Height>.filled(25, 0), mesh = Mesh(whole), added = List<Point>()
  heights[12] = center
  if center != 0 { mesh.split(Point { x: 2, y: 2 }, edit added) }
  Tile(mesh, Ground { heights, stride: 5, step: 1, tolerance: 0 }).encode()
}

test "the format, worked by hand" {
  // From the lowest bit: no split, and four corners with no correction.
  expect flat_with(0) == [0b1111_0]

  // The center is split and no side is. Then come the corners, and the code 2 for the center.
  expect flat_with(1) == [0b111_0000_1, 0b100_1]
}

test "a tile reads back with the same mesh and levels" (landscape: Landscape, tolerance: u8) {
  (grid, layout) = (landscape.grid(), landscape.layout())
  step = rounding.step_for(tolerance, 1)
  grounds = ground.under_tiles(grid, layout, step, tolerance)
  for number, mesh in refine.meshes(layout, grounds) {
    tile = decode(Tile(mesh, grounds[number]).encode(), mesh.extent, step, has_holes: false)
    expect tile.mesh == mesh
    for triangle in mesh.triangles() {
      for corner in triangle.corners() {
        expect tile.height_at(corner) == grounds[number].level_at(corner) * step
      }
    }
  }
}

test "a tile reads back with its holes" (survey: Survey, tolerance: u8) {
  (grid, layout) = (survey.grid(), survey.landscape.layout())
  step = rounding.step_for(tolerance, 1)
  grounds = ground.under_tiles(grid, layout, step, tolerance)
  for number, mesh in refine.meshes(layout, grounds) {
    tile = Tile(mesh, grounds[number])
    expect decode(tile.encode(), mesh.extent, step, has_holes: grid.hole_count() > 0) == tile
  }
}

// Returns the size of a tile of level ground with a round lake in it.
fn size_with_lake(level: Height) -> Size {
  plateau = Grid { columns: 65, rows: 65, heights: List.filled(65 * 65, level) }
  grid = with_holes(plateau, at => (at % 65 - 30).pow(2) + (at / 65 - 35).pow(2) < 400)
  layout = Layout { columns: 65, rows: 65, tile_size: 64 }
  grounds = ground.under_tiles(grid, layout, 1, 0)
  Tile(refine.meshes(layout, grounds)[0], grounds[0]).encode().size
}

test "a hole sways no prediction, so its shore doesn't cost what a cliff would" {
  // The first corner is dearer, and so are the next few while the coder settles.
  expect size_with_lake(4000) < size_with_lake(1) + 60
}

test "missing bits, spare bits and heights out of range are refused" {
  expect decode([0b111_0000_1], whole, 1, has_holes: false) fails Malformed {}
  expect decode([0b1_1111_0], whole, 1, has_holes: false) fails Malformed {}
  expect decode([0b1111_0, 0], whole, 1, has_holes: false) fails Malformed {}
  expect decode(flat_with(2), whole, height.limit, has_holes: false).height_at(Point { x: 2, y: 2 })
    == 2 * height.limit
  expect decode(flat_with(3), whole, height.limit, has_holes: false) fails Malformed {}
}

test "any bytes are refused or make a tile" (bytes: List<u8>, step: Step) {
  has_holes = each(false, true)

  // The bytes are also tried cut short, as few would end just where their tile does.
  for size in 0..=bytes.size {
    tile = decode(bytes[..size], whole, step, has_holes) catch Malformed {} { continue }
    for triangle in tile.mesh.triangles() {
      expect Int(tile.height_at(triangle.apex)).abs() <= 2 * height.limit
    }
  }
}
