// The height of a decoded tile at each of its samples.
import ./geometry { Diamond, Extent, Point, Triangle, max_tile_size }
import ./mesh
import ./proofs/multiples
import ./sweep { Sweep }
import ./tile { Floor, Tile, corner_has_all_weight }

part proofs/surface

// No height on a triangle needs a finer fraction than one over its tile's size.
pub const scale = max_tile_size

// The heights are exact, and multiplied by `scale`.
pub type Surface { pub readonly extent: Extent, scaled: List<Int> }

pub spec fn Surface.at(self, point: Point) -> Int { value_in(@extent, @scaled, point) }

// Whether each sample in a triangle or on its sides is exactly on the plane through its corners.
pub spec fn Surface.lies_on(self, tile: Tile, triangle: Triangle) -> Bool {
  require triangle.is_placed()

  every point: Point {
    if triangle.contains(point.x, point.y) {
      @at(point) * triangle.whole_weight() == scale * tile.weighted_height(triangle, point)
    }
  }
}

// A sample that's no vertex is halfway along a straight line between the ends of its diamond, since
// the diamond isn't split. So no triangle has to be found or drawn.
pub fn Surface.new(tile: Tile) -> Surface {
  claim result.extent == tile.mesh.extent
  claim every triangle: Triangle {
    if tile.mesh.has_triangle(triangle) { result.lies_on(tile, triangle) }
  }

  // A floor that's under the vertices is under every sample too.
  claim every floor: Floor {
    if tile.has_floor(floor) {
      every point: Point { result.at(point) >= floor * scale }
    }
  }

  extent = tile.mesh.extent
  var scaled = List.filled(extent.sample_count(), 0)
  corners = extent.tile_corners()
  for at, corner in corners {
    invariant scaled.size == extent.sample_count()
    invariant every point in corners[..at] { is_at_vertex(tile, scaled, point) }
    invariant has_no_dip(tile, scaled)

    set(extent, edit scaled, corner, tile.height_at(corner) * scale)
  }

  prove every diamond: Diamond {
    if extent.has_diamond(diamond) { not extent.is_tile_corner(diamond.center) }
  } by {
    geometry.only_corners_have_no_diamond(extent, diamond)
  }

  var sweep = Sweep(extent)
  loop {
    invariant sweep.extent == extent and is_filled_so_far(tile, scaled, sweep)
    invariant has_no_dip(tile, scaled)

    while sweep.next_in_row() is some(diamond) {
      invariant sweep.extent == extent and is_filled_so_far(tile, scaled, sweep)
      invariant has_no_dip(tile, scaled)

      center = diamond.center
      prove every other: Diamond {
        if other.is_placed() and other.center == center { other == diamond }
      } by {
        geometry.diamond_is_unique(other, diamond)
      }

      value: Int = if tile.mesh.has_vertex(center) {
        tile.height_at(center) * scale
      } else {
        [first, second] = diamond.ends()
        (get(extent, scaled, first) + get(extent, scaled, second)) / 2
      }

      set(extent, edit scaled, center, value)
    }

    if not sweep.start_next_row() { break }
  }

  prove is_filled(tile, scaled)
  surface = Surface { extent, scaled }
  prove every triangle: Triangle {
    if tile.mesh.has_triangle(triangle) { surface.lies_on(tile, triangle) }
  } by {
    triangles_are_flat(tile, surface, triangle)
  }

  surface
}

pub fn Surface.scaled_height_at(self, point: Point) -> Int {
  claim if @extent.has(point) { result == @at(point) }

  get(@extent, @scaled, point)
}

inline fn get(extent: Extent, scaled: [Int], point: Point) -> Int {
  claim if extent.has(point) { result == value_in(extent, scaled, point) }

  scaled[extent.index_of(point)]
}

inline fn set(extent: Extent, edit scaled: [Int], sample: Point, value: Int) {
  proved require extent.has(sample)
  claim every point: Point {
    value_in(extent, scaled, point)
      == if point == sample { value } else { value_in(extent, old scaled, point) }
  }

  scaled[extent.index_of(sample)] = value
}

// Rounds a scaled height to the nearest thousandth.
pub fn unscaled(scaled_height: Int) -> Int {
  // What was within a tolerance of a height still is.
  claim every height: i32 {
    every tolerance: u32 {
      if (scaled_height - height * scale).abs() <= tolerance * scale {
        (result - height).abs() <= tolerance
      }
    }
  }

  (scaled_height + scale / 2).floor_div(scale)
}
