import ./height { Height }
import ./landscapes { Landscape }
import ./refine

const whole = Extent { size: 4, width: 4, depth: 4 }

fn flat_with(center: Height) -> List<u8> {
  var heights = List<Height>.filled(25, 0), mesh = Mesh(whole), added = List<Point>()
  heights[12] = center
  if center != 0 { mesh.split(Point { x: 2, y: 2 }, edit added) }
  Tile(mesh, Ground { heights, stride: 5, step: 1, tolerance: 0 }).encode()
}

test "the format, worked by hand" {
  // From the lowest bit: no split, and four corners with no correction.
  expect flat_with(0) == [0b1111_0]

  // The center is split and no side is. Then come the corners, and the code 2 for the center.
  expect flat_with(1) == [0b111_0000_1, 0b100_1]
}

test "a tile reads back with the same mesh and levels" (landscape: Landscape, tolerance: u8) {
  (grid, layout) = (landscape.grid(), landscape.layout())
  step = rounding.step_for(tolerance, 1)
  grounds = ground.under_tiles(grid, layout, step, tolerance)
  for number, mesh in refine.meshes(layout, grounds) {
    tile = decode(Tile(mesh, grounds[number]).encode(), mesh.extent, step)
    expect tile.mesh == mesh
    for triangle in mesh.triangles() {
      for corner in triangle.corners() {
        expect tile.height_at(corner) == grounds[number].level_at(corner) * step
      }
    }
  }
}

test "missing bits, spare bits and heights out of range are refused" {
  expect decode([0b111_0000_1], whole, 1) fails Malformed {}
  expect decode([0b1_1111_0], whole, 1) fails Malformed {}
  expect decode([0b1111_0, 0], whole, 1) fails Malformed {}
  expect decode(flat_with(2), whole, height.limit).height_at(Point { x: 2, y: 2 })
    == 2 * height.limit
  expect decode(flat_with(3), whole, height.limit) fails Malformed {}
}

test "any bytes are refused or make a tile" (bytes: List<u8>, step: Step) {
  // The bytes are also tried cut short, as few would end just where their tile does.
  for size in 0..=bytes.size {
    tile = decode(bytes[..size], whole, step) catch Malformed {} { continue }
    for triangle in tile.mesh.triangles() {
      expect Int(tile.height_at(triangle.apex)).abs() <= 2 * height.limit
    }
  }
}
