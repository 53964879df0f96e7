// The height of a decoded tile at each of its samples.
import ./geometry { Extent, Point, max_tile_size }
import ./sweep { Sweep }
import ./tile { Tile }

// No height on a triangle needs a finer fraction than one over its tile's size.
pub const scale = max_tile_size

// The heights are exact, and multiplied by `scale`.
pub type Surface { pub readonly extent: Extent, scaled: List<Int> }

// A sample that's no vertex is halfway along a straight line between the ends of its diamond, since
// the diamond isn't split. So no triangle has to be found or drawn.
pub fn Surface.new(tile: Tile) -> Surface {
  extent = tile.mesh.extent
  var scaled = List.filled(extent.sample_count(), 0)
  for corner in extent.tile_corners() {
    scaled[extent.index_of(corner)] = tile.height_at(corner) * scale
  }

  for diamond in Sweep(extent) {
    center = diamond.center
    scaled[extent.index_of(center)] = if tile.mesh.has_vertex(center) {
      tile.height_at(center) * scale
    } else {
      [first, second] = diamond.ends()
      (scaled[extent.index_of(first)] + scaled[extent.index_of(second)]) / 2
    }
  }

  Surface { extent, scaled }
}

pub fn Surface.scaled_height_at(self, point: Point) -> Int { @scaled[@extent.index_of(point)] }

// Rounds a scaled height to the nearest thousandth.
pub fn unscaled(scaled_height: Int) -> Int {
  // What was within a tolerance of a height still is.
  claim every height: i32 {
    every tolerance: u32 {
      if (scaled_height - height * scale).abs() <= tolerance * scale {
        (result - height).abs() <= tolerance
      }
    }
  }

  (scaled_height + scale / 2).floor_div(scale)
}
