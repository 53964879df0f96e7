// What stays true while meshes are being refined.
part of refine

// Whether `after` has grown from `before` only as any mesh that follows the ground would have to.
spec fn grew_on_demand(before: Mesh, after: Mesh, ground: Ground) -> Bool {
  after.extends(before) and every other: Mesh {
    if other.extends(before) and follows(other, ground) { other.extends(after) }
  }
}

spec fn has_all(mesh: Mesh, points: [Point]) -> Bool {
  every point in points { mesh.includes(point) }
}

spec fn are_new_vertices(mesh: Mesh, added: [Point]) -> Bool {
  every point in added {
    mesh.includes(point) and not mesh.extent.is_tile_corner(point)
  }
}

// Whether a triangle needs no test, or will get one along with the others around its apex.
spec fn is_in_hand(mesh: Mesh, ground: Ground, added: [Point], triangle: Triangle) -> Bool {
  is_settled(mesh, ground, triangle) or added.has(triangle.apex)
}

spec fn is_lacking(
  layout: Layout,
  meshes: [Mesh],
  tile: Int,
  direction: Point,
  point: Point,
) -> Bool {
  layout.has_tile(tile)
    and directions.has(direction)
    and meshes.get(tile) is some(mesh)
    and mesh.extent.has(point)
    and layout.is_on_edge(direction, point)
    and layout.neighbor_of(tile, direction) is some(other)
    and meshes.get(other) is some(neighbor)
    and neighbor.includes(layout.seen_from(direction, point))
    and not mesh.includes(point)
}

spec fn are_all_lacking(layout: Layout, meshes: [Mesh], tile: Int, points: [Point]) -> Bool {
  every point in points {
    any direction in directions { is_lacking(layout, meshes, tile, direction, point) }
  }
}

spec fn has_all_on_seams(layout: Layout, meshes: [Mesh], tile: Int) -> Bool {
  every direction in directions {
    every point: Point { not is_lacking(layout, meshes, tile, direction, point) }
  }
}

proof fn only_neighbors_notice(
  layout: Layout,
  before: [Mesh],
  after: [Mesh],
  tile: Int,
  other: Int,
) {
  require has_each_extent(layout, before), layout.has_tile(tile), layout.has_tile(other)
  require after.size == before.size,
    after == before.with_item_at(tile, after[tile]),
    after[tile].extends(before[tile])

  claim every direction in directions {
    every point: Point {
      if is_lacking(layout, after, other, direction, point) {
        is_lacking(layout, before, other, direction, point)
          or other != tile and any back in directions { layout.neighbor_of(tile, back) == other }
      }
    }
  } by {
    neighbors_are_mutual(layout, other, direction)
  }
}

proof fn seams_are_done(layout: Layout, meshes: [Mesh]) {
  require has_each_extent(layout, meshes)
  require every tile in 0..meshes.size { has_all_on_seams(layout, meshes, tile) }

  claim seams_match(layout, meshes)

  prove every tile in 0..meshes.size {
    every other in 0..meshes.size {
      every point: Point {
        every theirs: Point {
          if layout.is_same_sample(tile, point, other, theirs) and meshes[other].includes(theirs) {
            meshes[tile].includes(point)
          }
        }
      }
    }
  } by {
    only_edges_are_shared(layout, tile, point, other, theirs)
    prove every direction in directions { not is_lacking(layout, meshes, tile, direction, point) }
  }
}

proof fn seams_demand_them(
  layout: Layout,
  grounds: [Ground],
  meshes: [Mesh],
  tile: Int,
  points: [Point],
) {
  require 0 <= tile < meshes.size, are_all_lacking(layout, meshes, tile, points)

  claim every others: List<Mesh> {
    if would_do(layout, grounds, others) and extend_all(others, meshes) {
      has_all(others[tile], points)
    }
  } by {
    prove every point in points {
      every direction in directions {
        if is_lacking(layout, meshes, tile, direction, point) { others[tile].includes(point) }
      }
    } by {
      seam_is_one_sample(layout, tile, direction, point)
    }
  }
}

proof fn seam_is_one_sample(layout: Layout, tile: Int, direction: Point, point: Point) {
  require layout.has_tile(tile), directions.has(direction), layout.extent_of(tile).has(point)

  claim if layout.neighbor_of(tile, direction) is some(neighbor)
      and layout.extent_of(neighbor).has(layout.seen_from(direction, point)) {
    layout.is_same_sample(tile, point, neighbor, layout.seen_from(direction, point))
  }

  place_has_tile(layout, layout.place_of(tile).plus(direction))
}
