// Why halving lines between vertices gives each sample its height on a triangle.
part of surface

spec fn value_in(extent: Extent, scaled: [Int], point: Point) -> Int {
  opaque
  if extent.has(point) { scaled.get(point.y * (extent.width + 1) + point.x) else 0 } else { 0 }
}

spec fn is_at_vertex(tile: Tile, scaled: [Int], point: Point) -> Bool {
  value_in(tile.mesh.extent, scaled, point) == tile.exact_height(point) * scale
}

// Whether a diamond's center is a vertex, or else halfway between its ends if they're inside.
spec fn is_halfway(tile: Tile, scaled: [Int], diamond: Diamond) -> Bool {
  require diamond.is_placed()

  (extent, [first, second]) = (tile.mesh.extent, diamond.ends())
  tile.mesh.includes(diamond.center)
    or not (extent.has(first) and extent.has(second))
    or value_in(extent, scaled, diamond.center)
      == (value_in(extent, scaled, first) + value_in(extent, scaled, second)) / 2
}

spec fn is_filled_so_far(tile: Tile, scaled: [Int], sweep: Sweep) -> Bool {
  (every point: Point {
    if tile.mesh.includes(point) and sweep.is_done(point) { is_at_vertex(tile, scaled, point) }
  })
    and every diamond: Diamond {
      if tile.mesh.extent.has_diamond(diamond) and sweep.is_done(diamond.center) {
        sweep.has_passed(diamond.ends()[0])
          and sweep.has_passed(diamond.ends()[1])
          and is_halfway(tile, scaled, diamond)
      }
    }
}

spec fn is_filled(tile: Tile, scaled: [Int]) -> Bool {
  (every point: Point {
    if tile.mesh.includes(point) { is_at_vertex(tile, scaled, point) }
  })
    and every diamond: Diamond {
      if tile.mesh.extent.has_diamond(diamond) { is_halfway(tile, scaled, diamond) }
    }
}

// Whether nothing is lower than both the tile's lowest vertex and the 0 that samples start as.
spec fn has_no_dip(tile: Tile, scaled: [Int]) -> Bool {
  every floor: Floor {
    if tile.has_floor(floor) {
      every at in 0..scaled.size { scaled[at] >= floor * scale }
    }
  }
}

// Its heights are whole numbers at every sample, so halving a sum of two of them never rounds.
spec data Plane { through: Point, height: Int, east_slope: Int, south_slope: Int }

spec fn Plane.at(self, point: Point) -> Int {
  opaque
  @height + @east_slope * (point.x - @through.x) + @south_slope * (point.y - @through.y)
}

proof fn plane_is_straight(plane: Plane, first: Point, middle: Point, second: Point) {
  require 2 * middle.x == first.x + second.x, 2 * middle.y == first.y + second.y

  claim 2 * plane.at(middle) == plane.at(first) + plane.at(second)
}

proof fn stays_on_plane(
  tile: Tile,
  surface: Surface,
  triangle: Triangle,
  plane: Plane,
  point: Point,
) {
  require surface.extent == tile.mesh.extent, is_filled(tile, surface.scaled)
  require triangle.is_placed(),
    surface.extent.has_all_of(triangle),
    not tile.mesh.is_split(triangle)
  require every corner in triangle.corners() { surface.at(corner) == plane.at(corner) }
  require triangle.contains(point.x, point.y)
  decreases triangle.leg.x.abs() + triangle.leg.y.abs() + triangle.reach()

  claim surface.at(point) == plane.at(point)

  geometry.halves_cover(triangle, point)
  if not triangle.is_smallest() {
    geometry.diamond_has_triangle(surface.extent, triangle)
    plane_is_straight(plane, triangle.corners()[1], triangle.middle(), triangle.corners()[2])
    prove is_halfway(tile, surface.scaled, triangle.diamond())

    [first, second] = triangle.halves()
    half = if first.contains(point.x, point.y) { first } else { second }
    mesh.halves_stay_whole(tile.mesh, triangle, half)
    stays_on_plane(tile, surface, half, plane, point)
  }
}

// The plane through a triangle's corners, given their heights.
spec fn plane_of(triangle: Triangle, apex: Int, first: Int, second: Int) -> Plane {
  require triangle.is_placed()

  (east, south) = (per_weight(triangle, triangle.leg.x), per_weight(triangle, triangle.leg.y))
  Plane {
    through: triangle.apex,
    height: apex * scale,
    east_slope: (first - apex) * east - (second - apex) * south,
    south_slope: (first - apex) * south + (second - apex) * east,
  }
}

spec fn per_weight(triangle: Triangle, length: Int) -> Int {
  opaque

  require triangle.is_placed()

  share = scale / (triangle.leg.x.abs() + triangle.leg.y.abs())
  if length > 0 { share } else if length < 0 { -share } else { 0 }
}

proof fn scale_is_fine_enough(triangle: Triangle) {
  require triangle.is_placed()

  claim per_weight(triangle, triangle.leg.x) * triangle.whole_weight() == scale * triangle.leg.x
  claim per_weight(triangle, triangle.leg.y) * triangle.whole_weight() == scale * triangle.leg.y

  (reach, span) = (triangle.reach(), triangle.leg.x.abs() + triangle.leg.y.abs())
  prove scale / span * span == scale
}

proof fn plane_has_the_weights(tile: Tile, triangle: Triangle, point: Point) {
  require triangle.is_placed()

  claim plane_under(tile, triangle).at(point) * triangle.whole_weight()
    == scale * tile.weighted_height(triangle, point)

  scale_is_fine_enough(triangle)
}

proof fn plane_has_the_corners(tile: Tile, triangle: Triangle, corner: Point) {
  require triangle.is_placed(), triangle.corners().has(corner)

  claim plane_under(tile, triangle).at(corner) == tile.exact_height(corner) * scale

  plane_has_the_weights(tile, triangle, corner)
  corner_has_all_weight(tile, triangle, corner)
}

spec fn plane_under(tile: Tile, triangle: Triangle) -> Plane {
  require triangle.is_placed()

  [apex, first, second] = triangle.corners()
  plane_of(triangle, tile.exact_height(apex), tile.exact_height(first), tile.exact_height(second))
}

proof fn triangles_are_flat(tile: Tile, surface: Surface, triangle: Triangle) {
  require surface.extent == tile.mesh.extent,
    is_filled(tile, surface.scaled),
    tile.mesh.has_triangle(triangle)

  claim surface.lies_on(tile, triangle)

  plane = plane_under(tile, triangle)
  mesh.triangles_are_joined(tile.mesh, triangle)
  prove every corner in triangle.corners() { surface.at(corner) == plane.at(corner) } by {
    plane_has_the_corners(tile, triangle, corner)
  }

  prove every point: Point {
    if triangle.contains(point.x, point.y) {
      surface.at(point) * triangle.whole_weight() == scale * tile.weighted_height(triangle, point)
    }
  } by {
    stays_on_plane(tile, surface, triangle, plane, point)
    plane_has_the_weights(tile, triangle, point)
  }
}
