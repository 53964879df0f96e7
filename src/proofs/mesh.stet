// Lemmas that get from a mesh's vertices to its triangles.
part of mesh

// Whether a triangle of the tile has a vertex at each of its corners that's inside.
spec fn Mesh.is_split_down_to(self, triangle: Triangle) -> Bool {
  @extent.leads_to(triangle)
    and triangle.is_placed()
    and every corner in triangle.corners() { not @extent.has(corner) or @includes(corner) }
}

spec fn Mesh.is_halved(self, triangle: Triangle) -> Bool {
  triangle.is_placed()
    and @extent.overlaps(triangle)
    and (not @extent.has_all_of(triangle) or @is_split(triangle))
}

proof fn halves_are_reached(mesh: Mesh, triangle: Triangle) {
  require mesh.is_split_down_to(triangle), mesh.is_halved(triangle)

  claim not triangle.is_smallest()
  claim mesh.is_split_down_to(triangle.halves()[0]) and mesh.is_split_down_to(triangle.halves()[1])

  geometry.halves_are_in_tile(mesh.extent, triangle)
  geometry.halves_are_placed(triangle)
}

pub proof fn halves_stay_whole(mesh: Mesh, triangle: Triangle, half: Triangle) {
  require triangle.is_placed(), mesh.extent.has_all_of(triangle), not triangle.is_smallest()
  require not mesh.is_split(triangle), triangle.halves().has(half)

  claim half.is_placed() and mesh.extent.has_all_of(half) and not mesh.is_split(half)

  geometry.halves_are_placed(triangle)
  geometry.halves_share_corners(triangle)
  prove mesh.extent.has_all_of(half)
  if not half.is_smallest() { geometry.diamond_has_triangle(mesh.extent, half) }
}

proof fn only_corners_are_vertices(mesh: Mesh, triangle: Triangle, point: Point) {
  require triangle.is_placed(), mesh.extent.has_all_of(triangle), not mesh.is_split(triangle)
  require mesh.includes(point), triangle.contains(point.x, point.y)
  decreases triangle.leg.x.abs() + triangle.leg.y.abs() + triangle.reach()

  claim triangle.corners().has(point)

  geometry.halves_cover(triangle, point)
  if not triangle.is_smallest() {
    [first, second] = triangle.halves()
    half = if first.contains(point.x, point.y) { first } else { second }
    halves_stay_whole(mesh, triangle, half)
    only_corners_are_vertices(mesh, half, point)
  }
}

proof fn no_piece_has_a_vertex(mesh: Mesh, triangle: Triangle, piece: Triangle) {
  require triangle.is_placed(), mesh.extent.has_all_of(triangle), not mesh.is_split(triangle)
  require triangle.leads_to(piece), triangle != piece
  decreases triangle.leg.x.abs() + triangle.leg.y.abs() + triangle.reach()

  claim not mesh.includes(piece.apex)

  [first, second] = triangle.halves()
  half = if first.leads_to(piece) { first } else { second }
  halves_stay_whole(mesh, triangle, half)
  if half != piece { no_piece_has_a_vertex(mesh, half, piece) }
}

proof fn is_halved_to_reach(mesh: Mesh, triangle: Triangle, piece: Triangle) {
  require triangle.is_placed(),
    triangle.leads_to(piece),
    triangle != piece,
    mesh.has_triangle(piece)

  claim mesh.is_halved(triangle)

  geometry.pieces_stay_within(mesh.extent, triangle, piece)
  if mesh.extent.has_all_of(triangle) and not mesh.is_split(triangle) {
    no_piece_has_a_vertex(mesh, triangle, piece)
  }
}

proof fn corners_are_vertices(mesh: Mesh, triangle: Triangle, piece: Triangle) {
  require mesh.is_split_down_to(triangle), triangle.leads_to(piece), mesh.has_triangle(piece)
  decreases triangle.leg.x.abs() + triangle.leg.y.abs() + triangle.reach()

  claim mesh.is_split_down_to(piece)

  if triangle != piece {
    is_halved_to_reach(mesh, triangle, piece)
    halves_are_reached(mesh, triangle)
    [first, second] = triangle.halves()
    corners_are_vertices(mesh, if first.leads_to(piece) { first } else { second }, piece)
  }
}

proof fn pieces_cover(mesh: Mesh, triangle: Triangle, point: Point) {
  require mesh.is_split_down_to(triangle), mesh.extent.has(point)
  require mesh.extent.overlaps(triangle), triangle.contains(point.x, point.y)
  decreases triangle.leg.x.abs() + triangle.leg.y.abs() + triangle.reach()

  claim any piece: Triangle {
    mesh.has_triangle(piece) and piece.contains(point.x, point.y)
  }

  if mesh.is_halved(triangle) {
    halves_are_reached(mesh, triangle)
    geometry.halves_cover_inside(mesh.extent, triangle, point)
    [first, second] = triangle.halves()
    is_first = mesh.extent.overlaps(first) and first.contains(point.x, point.y)
    pieces_cover(mesh, if is_first { first } else { second }, point)
  }
}

proof fn same_vertices_same_mesh(a: Mesh, b: Mesh) {
  require a.extent == b.extent, every point: Point { a.includes(point) == b.includes(point) }

  claim a == b

  prove every index in 0..a.is_vertex.size { a.is_vertex[index] == b.is_vertex[index] } by {
    geometry.index_has_a_sample(a.extent, index)
  }
}

// Whether the bits of the diamonds that a sweep has passed are what was written since `before`.
spec fn Mesh.is_written_up_to(self, sweep: Sweep, before: Writer, out: Writer) -> Bool {
  (all, start) = (all_diamonds(@extent), before.position())
  sweep.extent == @extent
    and out.position() + @bit_count(sweep.remaining()) == start + @bit_count(all)
    and every data: List<u8> {
      if has_written(data, out) {
        has_written(data, before)
          and @is_at(all, data, start) == @is_at(sweep.remaining(), data, out.position())
      }
    }
}

// Whether this is what a sweep has passed of any mesh at `start`, and the rest of that is at `at`.
spec fn Mesh.is_read_up_to(self, sweep: Sweep, data: [u8], start: Int, at: Int) -> Bool {
  all = all_diamonds(@extent)
  every written: Mesh {
    if written.extent == @extent and written.is_at(all, data, start) {
      written.is_at(sweep.remaining(), data, at)
        and at + written.bit_count(sweep.remaining()) == start + written.bit_count(all)
        and @is_part_of(written, sweep)
    }
  }
}

spec fn Mesh.is_part_of(self, whole: Mesh, sweep: Sweep) -> Bool {
  every point: Point {
    @includes(point)
      == (whole.includes(point) and (sweep.is_done(point) or is_forced(@extent, point)))
  }
}
