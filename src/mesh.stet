// The mesh of one tile, kept as the set of samples that are its vertices.
//
// A triangle is split exactly when the middle of its hypotenuse is a vertex. Both triangles of a
// diamond go by the same sample, so one can't be split without the other. The mesh then stays
// joined as long as both exist, which is why a sample only becomes a vertex along with its
// diamond's apexes.
import ./geometry { Diamond, Extent, Point, Triangle }
import ./sweep { Sweep }

pub type Mesh { pub readonly extent: Extent, is_vertex: List<Bool> }

// Returns the coarsest mesh in which no triangle crosses the extent's border.
pub fn Mesh.new(extent: Extent) -> Mesh {
  var mesh = Mesh { extent, is_vertex: List.filled(extent.sample_count(), false) }
  for corner in extent.tile_corners() { mesh.is_vertex[extent.index_of(corner)] = true }

  var pending = copy extent.roots()[..], added = List<Point>()
  while pending.pop() is some(triangle) {
    if extent.has_all_of(triangle) or not extent.overlaps(triangle) { continue }
    if extent.has(triangle.middle()) { mesh.split(triangle.middle(), edit added) }
    pending.extend(triangle.halves())
  }

  mesh
}

// Builds a mesh by asking whether to split each diamond, from the largest to the smallest. It only
// asks about those whose split would force no other, so any answers make a mesh that's joined.
pub inline fn Mesh.by_asking<E>(extent: Extent, should_split: fn(Point) -> Bool fails E) -> Mesh {
  var mesh = Mesh(extent)
  for diamond in Sweep(extent) {
    center = diamond.center
    [first, second] = diamond.apexes()
    if not (mesh.lacks(first) or mesh.lacks(second) or mesh.has_vertex(center)) {
      mesh.is_vertex[extent.index_of(center)] = should_split(center)
    }
  }

  mesh
}

pub fn Mesh.has_vertex(self, point: Point) -> Bool { @is_vertex[@extent.index_of(point)] }

pub fn Mesh.vertex_count(self) -> Int { @is_vertex.count(is_vertex => is_vertex) }

// Whether a triangle that's inside the extent is split.
pub fn Mesh.splits(self, triangle: Triangle) -> Bool {
  not triangle.is_smallest() and @has_vertex(triangle.middle())
}

// Makes a sample a vertex, along with all that this forces, and pushes each new vertex on `added`.
pub fn Mesh.split(edit self, center: Point, edit added: List<Point>) {
  if @has_vertex(center) { return }
  for apex in Diamond.around(center).apexes() {
    if @lacks(apex) { @split(apex, edit added) }
  }

  @is_vertex[@extent.index_of(center)] = true
  added.push(center)
}

// An apex outside the extent is never lacking. Its triangle is either outside too, or crosses the
// border and so exists from the start.
fn Mesh.lacks(self, apex: Point) -> Bool { @extent.has(apex) and not @has_vertex(apex) }

// Visits the triangles that aren't split, which cover the extent.
pub fn Mesh.each_triangle<E>(self, visit: fn(Triangle) fails E) {
  var pending = copy @extent.roots()[..]
  while pending.pop() is some(triangle) {
    if @extent.has_all_of(triangle) and not @splits(triangle) {
      visit(triangle)
    } else if @extent.overlaps(triangle) {
      pending.extend(triangle.halves())
    }
  }
}
