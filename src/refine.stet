// Finds the coarsest meshes that suit a grid and match at their seams.
//
// Each tile splits the triangles that its ground doesn't allow. Then it takes over the vertices
// that its neighbors have put on their common edges, which makes new triangles to test, and so on
// until nothing changes. A triangle is only tested once it exists, and any mesh that suits the grid
// would have to split it too. So the result is the same in whatever order the work is done.
//
// `Ground.allows` takes a triangle that's all holes, or that has none and fits the heights.
import parallel
import ./geometry { Diamond, Extent, Point, Triangle }
import ./ground { Ground }
import ./layout {
  Layout, directions, edge_is_shared, neighbors_are_mutual, only_edges_are_shared, place_has_tile,
}
import ./mesh { Mesh }

part proofs/refine

// Whether each of a mesh's triangles suits the ground, or has no sample but its corners.
pub spec fn follows(mesh: Mesh, ground: Ground) -> Bool {
  every triangle: Triangle { is_settled(mesh, ground, triangle) }
}

pub spec fn is_settled(mesh: Mesh, ground: Ground, triangle: Triangle) -> Bool {
  not mesh.has_triangle(triangle) or triangle.is_smallest() or ground.is_suited_by(triangle)
}

pub spec fn has_each_extent(layout: Layout, meshes: [Mesh]) -> Bool {
  meshes.size == layout.tile_count()
    and every tile in 0..meshes.size { meshes[tile].extent == layout.extent_of(tile) }
}

// Whether a sample that's a vertex of one tile is a vertex of each tile that has it.
pub spec fn seams_match(layout: Layout, meshes: [Mesh]) -> Bool {
  every tile in 0..meshes.size {
    every other in 0..meshes.size {
      every point: Point {
        every theirs: Point {
          if layout.is_same_sample(tile, point, other, theirs) and meshes[other].includes(theirs) {
            meshes[tile].includes(point)
          }
        }
      }
    }
  }
}

pub spec fn would_do(layout: Layout, grounds: [Ground], meshes: [Mesh]) -> Bool {
  has_each_extent(layout, meshes)
    and grounds.size == meshes.size
    and seams_match(layout, meshes)
    and every tile in 0..meshes.size { follows(meshes[tile], grounds[tile]) }
}

pub spec fn extend_all(finer: [Mesh], meshes: [Mesh]) -> Bool {
  finer.size == meshes.size and every tile in 0..meshes.size { finer[tile].extends(meshes[tile]) }
}

// Takes the ground under each tile, and returns each tile's mesh.
pub fn meshes(layout: Layout, grounds: [Ground]) -> List<Mesh> {
  require grounds.size == layout.tile_count()
  claim has_each_extent(layout, result)
  claim every tile in 0..result.size { follows(result[tile], grounds[tile]) }
  claim seams_match(layout, result)

  // No split could be done without: any meshes that do all that have these ones' vertices.
  claim every others: List<Mesh> {
    if would_do(layout, grounds, others) { extend_all(others, result) }
  }

  var meshes =
    parallel.filled_by(grounds.size, tile => mesh_alone(layout.extent_of(tile), grounds[tile]))

  // One split can set off an avalanche across the whole grid, so this only goes back to the tiles
  // that are next to a change.
  var pending = List.filled_by(meshes.size, tile => tile), added = List<Point>()
  while pending.pop() is some(tile) {
    // Nothing needless has been added, which is why the order of the work doesn't matter.
    invariant every others: List<Mesh> {
      if would_do(layout, grounds, others) { extend_all(others, meshes) }
    }

    invariant every each in pending { layout.has_tile(each) }
    invariant every each in 0..meshes.size { follows(meshes[each], grounds[each]) }
    invariant every each in 0..meshes.size {
      pending.has(each) or has_all_on_seams(layout, meshes, each)
    }

    spec before = meshes
    lacking = lacking_on_seams(layout, meshes, tile)
    if lacking.is_empty() { continue }
    proof seams_demand_them(layout, grounds, meshes, tile, lacking)
    split_all(edit meshes[tile], grounds[tile], lacking, edit added)
    push_neighbors(layout, tile, edit pending)

    prove every each in 0..meshes.size {
      pending.has(each) or has_all_on_seams(layout, meshes, each)
    } by {
      only_neighbors_notice(layout, before, meshes, tile, each)
    }
  }

  proof seams_are_done(layout, meshes)
  meshes
}

fn push_neighbors(layout: Layout, tile: Int, edit pending: List<Int>) {
  proved require layout.has_tile(tile)
  claim every each: Int {
    pending.has(each)
      == ((old pending).has(each)
        or any direction in directions { layout.neighbor_of(tile, direction) == each })
  }

  for direction in directions {
    if layout.neighbor_of(tile, direction) is some(neighbor) { pending.push(neighbor) }
  }
}

fn mesh_alone(extent: Extent, ground: Ground) -> Mesh {
  claim result.extent == extent and follows(result, ground)
  claim every other: Mesh {
    if other.extent == extent and follows(other, ground) { other.extends(result) }
  }

  coarsest = Mesh(extent)
  var mesh = copy coarsest, added = List<Point>()
  for triangle in coarsest.triangles() {
    invariant every each: Triangle {
      _rest.has_left(each) or is_in_hand(mesh, ground, added, each)
    }

    split_unless_allowed(edit mesh, ground, triangle, edit added)
  }

  refine_around(edit mesh, ground, edit added)
  mesh
}

// Makes some samples vertices, and then splits until the mesh follows the ground again.
fn split_all(edit mesh: Mesh, ground: Ground, points: [Point], edit added: List<Point>) {
  proved require follows(mesh, ground), added.is_empty()
  proved require every point in points { mesh.extent.has(point) }
  claim follows(mesh, ground), added.is_empty(), mesh.extends(old mesh)
  claim has_all(mesh, points)
  claim every other: Mesh {
    if other.extends(old mesh) and has_all(other, points) and follows(other, ground) {
      other.extends(mesh)
    }
  }

  for point in points { mesh.split(point, edit added) }

  refine_around(edit mesh, ground, edit added)
}

// Tests the triangles around each new vertex, including the vertices that this adds.
fn refine_around(edit mesh: Mesh, ground: Ground, edit added: List<Point>) {
  proved require are_new_vertices(mesh, added)
  proved require every each: Triangle { is_in_hand(mesh, ground, added, each) }
  claim follows(mesh, ground), added.is_empty(), grew_on_demand(old mesh, mesh, ground)

  while added.pop() is some(vertex) {
    invariant grew_on_demand(old mesh, mesh, ground) and are_new_vertices(mesh, added)
    invariant every each: Triangle { is_in_hand(mesh, ground, added, each) }

    diamond = Diamond.around(vertex)
    quarters = diamond.quarters()
    proof geometry.only_corners_have_no_diamond(mesh.extent, diamond)
    prove every each: Triangle {
      if each.is_placed() and each.apex == vertex { quarters.has(each) }
    } by {
      geometry.triangle_is_a_quarter(each, diamond)
    }

    for at, triangle in quarters {
      invariant grew_on_demand(old mesh, mesh, ground) and are_new_vertices(mesh, added)
      invariant every each: Triangle {
        quarters[at..].has(each) or is_in_hand(mesh, ground, added, each)
      }

      if mesh.extent.has_all_of(triangle) {
        proof geometry.quarters_are_in_tile(mesh.extent, diamond, triangle)
        split_unless_allowed(edit mesh, ground, triangle, edit added)
      }
    }
  }
}

fn split_unless_allowed(
  edit mesh: Mesh,
  ground: Ground,
  triangle: Triangle,
  edit added: List<Point>,
) {
  proved require triangle.is_placed(),
    mesh.extent.leads_to(triangle),
    mesh.includes(triangle.apex),
    mesh.extent.has_all_of(triangle),
    are_new_vertices(mesh, added)
  claim grew_on_demand(old mesh, mesh, ground),
    are_new_vertices(mesh, added),
    is_settled(mesh, ground, triangle)
  claim every each: Triangle {
    if is_in_hand(old mesh, ground, old added, each) { is_in_hand(mesh, ground, added, each) }
  }

  if triangle.is_smallest() or mesh.splits(triangle) or ground.allows(triangle) { return }
  mesh.split(triangle.middle(), edit added)
}

// Returns the samples on a tile's edges that are vertices of its neighbors, but not yet its own.
fn lacking_on_seams(layout: Layout, meshes: [Mesh], tile: Int) -> List<Point> {
  proved require has_each_extent(layout, meshes), layout.has_tile(tile)
  claim are_all_lacking(layout, meshes, tile, result)
  claim every direction in directions {
    every point: Point {
      if is_lacking(layout, meshes, tile, direction, point) { result.has(point) }
    }
  }

  var lacking = List<Point>()
  mesh = meshes[tile]
  for at, direction in directions {
    // It has only what's lacking, and all of that on the edges that are done.
    invariant are_all_lacking(layout, meshes, tile, lacking)
    invariant every done in directions[..at] {
      every point: Point {
        if is_lacking(layout, meshes, tile, done, point) { lacking.has(point) }
      }
    }

    neighbor = layout.neighbor_of(tile, direction) else continue
    proof edge_is_shared(layout, tile, direction, neighbor)
    spec earlier = lacking
    edge = if direction.x + direction.y > 0 { layout.tile_size } else { 0 }
    runs_east = direction.x == 0
    for along in 0..1 + if runs_east { mesh.extent.width } else { mesh.extent.depth } {
      invariant every point in earlier { lacking.has(point) }
      invariant every point: Point {
        if is_lacking(layout, meshes, tile, direction, point)
            and (if runs_east { point.x } else { point.y }) < along {
          lacking.has(point)
        }
      }

      point = if runs_east { Point { x: along, y: edge } } else { Point { x: edge, y: along } }
      if meshes[neighbor].has_vertex(layout.seen_from(direction, point))
          and not mesh.has_vertex(point) {
        lacking.push(point)
      }
    }
  }

  lacking
}
