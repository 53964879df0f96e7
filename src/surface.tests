import ./landscapes { Landscape }
import ./plain
import ./terrain

test "the surface is exactly on the triangles" (landscape: Landscape, tolerance: u8) {
  file = terrain.encode(landscape.grid(), tolerance, landscape.tile_size())
  for decoded in terrain.decode_bytes(file).tiles {
    surface = Surface(decoded)
    for triangle in decoded.mesh.triangles() {
      expect plain.is_close(
        triangle.corners(),
        0,
        corner => decoded.height_at(corner) * scale,
        sample => surface.scaled_height_at(sample),
      )
    }
  }
}

test unscaled {
  511  => 0
  512  => 1
  -512 => 0
  -513 => -1
}
