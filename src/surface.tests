import ./ground { Ground }
import ./height { Height }
import ./landscapes { Landscape }
import ./mesh { Mesh }
import ./plain
import ./rounding { Step }
import ./terrain

fn expect_on_triangles(decoded: Tile) {
  surface = Surface(decoded)
  for triangle in decoded.mesh.triangles() {
    expect plain.is_close(
      triangle.corners(),
      0,
      corner => decoded.height_at(corner) * scale,
      sample => surface.scaled_height_at(sample),
    )
  }
}

test "the surface is exactly on the triangles" (landscape: Landscape, tolerance: u8) {
  file = terrain.encode(landscape.grid(), tolerance, landscape.tile_size())
  for decoded in terrain.decode_bytes(file).tiles { expect_on_triangles(decoded) }
}

type Side = Int where 1 <= it <= 8

// A file from elsewhere may hold a mesh or a step that the encoder would never choose.
test "any tile has a surface" (
  width: Side,
  depth: Side,
  splits: List<(u8, u8)>,
  heights: [Height; 81],
  step: Step,
) {
  var mesh = Mesh(Extent { size: 8, width, depth }), added = List<Point>()
  for (x, y) in splits {
    mesh.split(Point { x: Int(x) % (width + 1), y: Int(y) % (depth + 1) }, edit added)
  }

  expect_on_triangles(Tile(mesh, Ground { heights, stride: 9, step, tolerance: 0 }))
}

test unscaled {
  511  => 0
  512  => 1
  -512 => 0
  -513 => -1
}
