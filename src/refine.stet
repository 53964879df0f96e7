// Finds the coarsest meshes that fit a grid and match at their seams.
//
// Each tile splits the triangles that don't fit. Then it takes over the vertices that its neighbors
// have put on their common edges, which makes new triangles that may not fit, and so on until
// nothing changes. A triangle is only tested once it exists, and any mesh that fits would have to
// split it too. So the result is the same in whatever order the work is done.
import parallel
import ./geometry { Diamond, Extent, Point, Triangle }
import ./ground { Ground }
import ./layout { Layout }
import ./mesh { Mesh }

// Takes the ground under each tile, and returns each tile's mesh.
pub fn meshes(layout: Layout, grounds: [Ground]) -> List<Mesh> {
  require grounds.size == layout.tile_count()

  var meshes =
    parallel.filled_by(grounds.size, tile => mesh_alone(layout.extent_of(tile), grounds[tile]))

  // One split can set off an avalanche across the whole grid, so this only goes back to the tiles
  // that are next to a change.
  var pending = List.filled_by(meshes.size, tile => tile), added = List<Point>()
  while pending.pop() is some(tile) {
    for point in lacking_on_seams(layout, meshes, tile) { meshes[tile].split(point, edit added) }
    if added.is_empty() { continue }
    fit_around(edit meshes[tile], grounds[tile], edit added)
    for direction in directions {
      if layout.neighbor_of(tile, direction) is some(neighbor) { pending.push(neighbor) }
    }
  }

  meshes
}

fn mesh_alone(extent: Extent, ground: Ground) -> Mesh {
  coarsest = Mesh(extent)
  var mesh = copy coarsest, added = List<Point>()
  for triangle in coarsest.triangles() {
    split_unless_fits(edit mesh, ground, triangle, edit added)
  }

  fit_around(edit mesh, ground, edit added)
  mesh
}

// Tests the triangles around each new vertex, including the vertices that this adds.
fn fit_around(edit mesh: Mesh, ground: Ground, edit added: List<Point>) {
  while added.pop() is some(vertex) {
    for triangle in Diamond.around(vertex).quarters() {
      if mesh.extent.has_all_of(triangle) {
        split_unless_fits(edit mesh, ground, triangle, edit added)
      }
    }
  }
}

fn split_unless_fits(edit mesh: Mesh, ground: Ground, triangle: Triangle, edit added: List<Point>) {
  if triangle.is_smallest() or mesh.splits(triangle) or ground.fits(triangle) { return }
  mesh.split(triangle.middle(), edit added)
}

const directions = [
  Point { x: 1, y: 0 },
  Point { x: 0, y: 1 },
  Point { x: -1, y: 0 },
  Point { x: 0, y: -1 },
]

// Returns the samples on a tile's edges that are vertices of its neighbors, but not yet its own.
fn lacking_on_seams(layout: Layout, meshes: [Mesh], tile: Int) -> List<Point> {
  var lacking = List<Point>()
  mesh = meshes[tile]
  for direction in directions {
    neighbor = layout.neighbor_of(tile, direction) else continue
    offset = Point { x: direction.x * layout.tile_size, y: direction.y * layout.tile_size }
    runs_east = direction.x == 0
    for along in 0..=if runs_east { mesh.extent.width } else { mesh.extent.depth } {
      point = if runs_east {
        Point { x: along, y: max(offset.y, 0) }
      } else {
        Point { x: max(offset.x, 0), y: along }
      }

      if meshes[neighbor].has_vertex(point.minus(offset)) and not mesh.has_vertex(point) {
        lacking.push(point)
      }
    }
  }

  lacking
}
