import ./plain

fn Mesh.corners(self) -> List<plain.Corners> { @triangles().map(triangle => triangle.corners()) }

fn expect_sound(mesh: Mesh) {
  triangles = mesh.corners()
  expect plain.is_joined(triangles)
  expect plain.covers(triangles, mesh.extent.width, mesh.extent.depth)

  vertices = plain.vertices(triangles)
  expect vertices.size == mesh.vertex_count() and vertices.all(point => mesh.has_vertex(point))
}

test "a whole tile starts as two triangles" {
  expect Mesh(Extent { size: 64, width: 64, depth: 64 }).corners().size == 2
}

test "a split forces those that it needs, largest first" {
  var mesh = Mesh(Extent { size: 4, width: 4, depth: 4 }), added = List<Point>()
  mesh.split(Point { x: 1, y: 1 }, edit added)
  expect added.map(point => (point.x, point.y)) == [(2, 2), (2, 0), (0, 2), (1, 1)]
}

test "a new mesh stops at the border, wherever that is" {
  expect_sound(Mesh(Extent { size: 16, width: each(1..=16), depth: each(1..=16) }))
}

type Side = Int where 1 <= it <= 16

test "a mesh stays joined after any splits" (width: Side, depth: Side, samples: List<(u8, u8)>) {
  var mesh = Mesh(Extent { size: 16, width, depth }), added = List<Point>()
  for (x, y) in samples {
    mesh.split(Point { x: Int(x) % (width + 1), y: Int(y) % (depth + 1) }, edit added)
  }

  expect_sound(mesh)
}

test "any bits make a joined mesh" (width: Side, depth: Side, refusals: List<u8>) {
  // Most are ones, or few diamonds would have a bit at all.
  var out = Writer.new()
  for asked in 1..=17 * 17 {
    out.put(Int(not refusals.any(refusal => refusal == asked)), 1)
  }

  bits = out.finish()
  var input = low_bits.reader(bits)
  expect_sound(Mesh.read(edit input, Extent { size: 16, width, depth }))
}
