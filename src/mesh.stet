// The mesh of one tile, kept as the set of samples that are its vertices.
//
// A triangle is split exactly when the middle of its hypotenuse is a vertex. Both triangles of a
// diamond go by the same sample, so one can't be split without the other. The mesh then stays
// joined as long as both exist, which is why a sample only becomes a vertex along with its
// diamond's apexes.
import cursor
import cursor/low_bits { Reader, Writer }
import ./bit_stream { has_number, has_written, source }
import ./geometry { Diamond, Extent, Point, Triangle }
import ./sweep { Sweep, all_diamonds }

part splits, proofs/mesh

pub type Mesh { pub readonly extent: Extent, is_vertex: List<Bool> }
  claim is_joined(@extent, @is_vertex)
  claim stops_at_border(@extent, @is_vertex)

spec fn is_among(extent: Extent, is_vertex: [Bool], point: Point) -> Bool {
  opaque

  claim if result { extent.has(point) }

  extent.has(point) and is_vertex.get(point.y * (extent.width + 1) + point.x) == true
}

// The tile's corners are vertices, and so are the apexes of any other vertex's diamond.
spec fn is_joined(extent: Extent, is_vertex: [Bool]) -> Bool {
  is_vertex.size == extent.sample_count()
    and (every point: Point {
      if extent.has(point) and extent.is_tile_corner(point) { is_among(extent, is_vertex, point) }
    })
    and every diamond: Diamond {
      if extent.has_diamond(diamond) and is_among(extent, is_vertex, diamond.center) {
        has_apexes(extent, is_vertex, diamond)
      }
    }
}

spec fn has_apexes(extent: Extent, is_vertex: [Bool], diamond: Diamond) -> Bool {
  require diamond.is_placed()

  [first, second] = diamond.apexes()
  (not extent.has(first) or is_among(extent, is_vertex, first))
    and (not extent.has(second) or is_among(extent, is_vertex, second))
}

// Each triangle that would cross the border is split.
spec fn stops_at_border(extent: Extent, is_vertex: [Bool]) -> Bool {
  every triangle: Triangle {
    if is_split_by_border(extent, triangle) { is_among(extent, is_vertex, triangle.middle()) }
  }
}

spec fn is_split_by_border(extent: Extent, triangle: Triangle) -> Bool {
  extent.leads_to(triangle) and extent.is_crossed_by(triangle) and extent.has(triangle.middle())
}

// Whether a point is in the extent, and is a vertex.
pub spec fn Mesh.includes(self, point: Point) -> Bool { is_among(@extent, @is_vertex, point) }

// Whether this mesh has the same extent as another, and all of its vertices.
pub spec fn Mesh.extends(self, other: Mesh) -> Bool {
  @extent == other.extent and every point: Point {
    if other.includes(point) { @includes(point) }
  }
}

// Whether every mesh of this extent has a vertex there.
pub spec fn is_forced(extent: Extent, point: Point) -> Bool {
  every mesh: Mesh {
    if mesh.extent == extent { mesh.includes(point) }
  }
}

// Returns the coarsest mesh in which no triangle crosses the extent's border.
pub fn Mesh.new(extent: Extent) -> Mesh {
  claim terminates
  claim result.extent == extent
  claim every point: Point { result.includes(point) == is_forced(extent, point) }

  var is_vertex = List.filled(extent.sample_count(), false)
  corners = extent.tile_corners()
  for at, corner in corners {
    invariant is_vertex.size == extent.sample_count()
    invariant every point: Point {
      is_among(extent, is_vertex, point) == corners[..at].has(point)
    }

    mark(extent, edit is_vertex, corner)
  }

  prove every diamond: Diamond {
    if extent.has_diamond(diamond) { not extent.is_tile_corner(diamond.center) }
  } by {
    geometry.only_corners_have_no_diamond(extent, diamond)
  }

  proof geometry.roots_are_placed(extent)

  var pending = copy extent.roots()[..], added = List<Point>()
  while pending.pop() is some(triangle) {
    decreases pending.sum(each => each.piece_count())
    invariant is_joined(extent, is_vertex)
    invariant every point: Point {
      if is_among(extent, is_vertex, point) { is_forced(extent, point) }
    }

    invariant every each in pending { extent.leads_to(each) }
    invariant every piece: Triangle {
      if is_split_by_border(extent, piece) {
        is_among(extent, is_vertex, piece.middle()) or any each in pending { each.leads_to(piece) }
      }
    }

    proof geometry.halves_are_in_tile(extent, triangle)
    prove every piece: Triangle {
      if triangle.leads_to(piece) and extent.is_crossed_by(piece) { extent.is_crossed_by(triangle) }
    } by {
      geometry.pieces_stay_within(extent, triangle, piece)
    }

    if extent.has_all_of(triangle) or not extent.overlaps(triangle) { continue }
    prove not triangle.is_smallest()
    if extent.has(triangle.middle()) {
      prove is_split_by_border(extent, triangle)
      add_vertex(extent, edit is_vertex, triangle.middle(), edit added)
    }

    [first, second] = triangle.halves()
    prove triangle.piece_count() == 1 + first.piece_count() + second.piece_count()
    pending.push(first)
    pending.push(second)
  }

  Mesh { extent, is_vertex }
}

pub inline fn Mesh.has_vertex(self, point: Point) -> Bool {
  claim if @extent.has(point) { result == @includes(point) }

  @is_vertex[@extent.index_of(point)]
}

pub fn Mesh.vertex_count(self) -> Int { @is_vertex.count(is_vertex => is_vertex) }

// Whether a triangle that's inside the extent is split.
pub fn Mesh.splits(self, triangle: Triangle) -> Bool {
  claim if triangle.is_placed() and @extent.has_all_of(triangle) { result == @is_split(triangle) }

  not triangle.is_smallest() and @has_vertex(triangle.middle())
}

// Makes a sample a vertex, along with all that this forces, and pushes each new vertex on `added`.
pub fn Mesh.split(edit self, center: Point, edit added: List<Point>) {
  proved require @extent.has(center)
  claim @extent == old @extent and @includes(center)
  claim every point: Point {
    if (old self).includes(point) { @includes(point) }
  }

  claim every point: Point {
    added.has(point)
      == ((old added).has(point) or @includes(point) and not (old self).includes(point))
  }

  // It adds nothing that isn't forced.
  claim every other: Mesh {
    if other.extends(old self) and other.includes(center) { other.extends(self) }
  }

  add_vertex(@extent, edit @is_vertex, center, edit added)
}

fn add_vertex(extent: Extent, edit is_vertex: [Bool], center: Point, edit added: List<Point>) {
  proved require extent.has(center), is_joined(extent, is_vertex)
  decreases geometry.fineness(center)
  claim is_joined(extent, is_vertex) and is_among(extent, is_vertex, center)
  claim every point: Point {
    if is_among(extent, old is_vertex, point) { is_among(extent, is_vertex, point) }
  }

  claim every point: Point {
    added.has(point)
      == ((old added).has(point)
        or is_among(extent, is_vertex, point) and not is_among(extent, old is_vertex, point))
  }

  claim every other: Mesh {
    if other.extent == extent and other.includes(center) {
      every point: Point {
        if is_among(extent, is_vertex, point) {
          is_among(extent, old is_vertex, point) or other.includes(point)
        }
      }
    }
  }

  if is_vertex[extent.index_of(center)] { return }
  prove not extent.is_tile_corner(center)
  diamond = Diamond.around(center)
  proof geometry.only_corners_have_no_diamond(extent, diamond)
  [first, second] = diamond.apexes()
  proof {
    geometry.apex_is_coarser(diamond, first)
    geometry.apex_is_coarser(diamond, second)
  }

  if is_lacking(extent, is_vertex, first) { add_vertex(extent, edit is_vertex, first, edit added) }
  if is_lacking(extent, is_vertex, second) {
    add_vertex(extent, edit is_vertex, second, edit added)
  }

  mark_center(extent, edit is_vertex, diamond)
  added.push(center)
}

// Whether a diamond could be split without forcing any other.
inline fn Mesh.has_apexes(self, diamond: Diamond) -> Bool {
  proved require diamond.is_placed()
  claim result == has_apexes(@extent, @is_vertex, diamond)

  [first, second] = diamond.apexes()
  not (is_lacking(@extent, @is_vertex, first) or is_lacking(@extent, @is_vertex, second))
}

inline fn Mesh.split_alone(edit self, diamond: Diamond) {
  proved require @extent.has_diamond(diamond), has_apexes(@extent, @is_vertex, diamond)
  claim @extent == old @extent
  claim every point: Point {
    @includes(point) == ((old self).includes(point) or point == diamond.center)
  }

  mark_center(@extent, edit @is_vertex, diamond)
}

// An apex outside the extent is never lacking. Its triangle is either outside too, or crosses the
// border and so exists from the start.
inline fn is_lacking(extent: Extent, is_vertex: [Bool], apex: Point) -> Bool {
  claim result == (extent.has(apex) and not is_among(extent, is_vertex, apex))

  extent.has(apex) and not is_vertex[extent.index_of(apex)]
}

inline fn mark_center(extent: Extent, edit is_vertex: [Bool], diamond: Diamond) {
  proved require is_joined(extent, is_vertex)
  proved require extent.has_diamond(diamond), has_apexes(extent, is_vertex, diamond)
  claim is_joined(extent, is_vertex)
  claim every point: Point {
    is_among(extent, is_vertex, point)
      == (is_among(extent, old is_vertex, point) or point == diamond.center)
  }

  prove every other: Diamond {
    if other.is_placed() and other.center == diamond.center { other == diamond }
  } by {
    geometry.diamond_is_unique(other, diamond)
  }

  mark(extent, edit is_vertex, diamond.center)
}

inline fn mark(extent: Extent, edit is_vertex: [Bool], vertex: Point) {
  proved require extent.has(vertex)
  claim every point: Point {
    is_among(extent, is_vertex, point)
      == (is_among(extent, old is_vertex, point) or point == vertex)
  }

  proof geometry.index_is_unique(extent, vertex)
  is_vertex[extent.index_of(vertex)] = true
}

// Whether the mesh is made of this triangle, among others. That is, its tile has been split down to
// it and no further.
pub spec fn Mesh.has_triangle(self, triangle: Triangle) -> Bool {
  @extent.leads_to(triangle)
    and triangle.is_placed()
    and @extent.has_all_of(triangle)
    and @includes(triangle.apex)
    and not @is_split(triangle)
}

pub spec fn Mesh.is_split(self, triangle: Triangle) -> Bool {
  require triangle.is_placed()

  not triangle.is_smallest() and @includes(triangle.middle())
}

// No vertex is on a triangle, or partway along its side, except for its own three corners.
pub proof fn triangles_are_joined(mesh: Mesh, triangle: Triangle) {
  require mesh.has_triangle(triangle)

  claim every corner in triangle.corners() { mesh.includes(corner) }
  claim every point: Point {
    if mesh.includes(point) and triangle.contains(point.x, point.y) {
      triangle.corners().has(point)
    }
  }

  geometry.roots_are_placed(mesh.extent)
  [first, second] = mesh.extent.roots()
  corners_are_vertices(mesh, if first.leads_to(triangle) { first } else { second }, triangle)
  prove every point: Point {
    if mesh.includes(point) and triangle.contains(point.x, point.y) {
      triangle.corners().has(point)
    }
  } by {
    only_corners_are_vertices(mesh, triangle, point)
  }
}

// Every sample is in a triangle or on its sides.
pub proof fn triangles_cover(mesh: Mesh, point: Point) {
  require mesh.extent.has(point)

  claim any triangle: Triangle {
    mesh.has_triangle(triangle) and triangle.contains(point.x, point.y)
  }

  geometry.roots_are_placed(mesh.extent)
  [first, second] = mesh.extent.roots()
  pieces_cover(mesh, if first.contains(point.x, point.y) { first } else { second }, point)
}

// Goes through a mesh's triangles.
pub type Triangles { pub readonly mesh: read Mesh, pending: List<Triangle> }
  claim every triangle in @pending { @mesh.is_split_down_to(triangle) }

pub spec fn Triangles.has_left(self, triangle: Triangle) -> Bool {
  @mesh.has_triangle(triangle) and any each in @pending { each.leads_to(triangle) }
}

pub fn Mesh.triangles(self) -> Triangles {
  claim result.mesh == self
  claim every triangle: Triangle { result.has_left(triangle) == @has_triangle(triangle) }

  proof geometry.roots_are_placed(@extent)
  Triangles { mesh: self, pending: copy @extent.roots()[..] }
}

pub Triangles is Iterator {
  inline fn next(edit self) -> Triangle? {
    claim @mesh == old @mesh

    // It gives only the mesh's triangles, and leaves none out.
    claim if result is some(triangle) { @mesh.has_triangle(triangle) }
    claim every triangle: Triangle {
      if (old self).has_left(triangle) {
        result == triangle or result is not none and @has_left(triangle)
      }
    }

    while @pending.pop() is some(triangle) {
      invariant every piece: Triangle {
        if (old self).has_left(piece) { @has_left(piece) }
      }

      prove every piece: Triangle {
        if @mesh.has_triangle(piece) and triangle.leads_to(piece) and piece != triangle {
          @mesh.is_halved(triangle)
        }
      } by {
        is_halved_to_reach(@mesh, triangle, piece)
      }

      if @mesh.extent.has_all_of(triangle) and not @mesh.splits(triangle) { return triangle }
      if @mesh.extent.overlaps(triangle) {
        proof halves_are_reached(@mesh, triangle)
        @pending.extend(triangle.halves())
      }
    }

    none
  }
}
