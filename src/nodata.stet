// The number that a decoded ASCII grid has for each hole, and the real ground that it would hide.
import parallel
import ./geometry { Point }
import ./height
import ./surface { Surface }
import ./terrain { Terrain }
import ./tile { Tile }

pub type Nodata = Int where -9_999_999 <= it <= 9_999_999

// This is out of the range of heights, even once they're rounded.
pub const usual: Nodata = -9_999_999

// Returns a real sample that would read as a hole under that marker, by its place in the whole
// grid.
pub fn find_hidden(terrain: Terrain, marker: Nodata) -> Point? {
  found = parallel.map(terrain.tiles, tile => find_in_tile(tile, Surface(tile), marker))
  for number, sample in found {
    if sample is some(point) { return terrain.origin_of(number).plus(point) }
  }

  none
}

// A sample between vertices counts too, since a slope can pass through the marker.
fn find_in_tile(tile: Tile, part: Surface, marker: Nodata) -> Point? {
  for y in 0..part.extent.depth + 1 {
    for x in 0..part.extent.width + 1 {
      point = Point { x, y }
      if not tile.holes.has(point)
          and hides(marker, surface.unscaled(part.scaled_height_at(point))) {
        return point
      }
    }
  }

  none
}

// Readers, ours among them, take a height for a hole if it's the same 32-bit float as the marker.
fn hides(marker: Nodata, thousandths: Int) -> Bool {
  F32(F64(thousandths) / F64(height.per_unit)) == F32(F64(marker))
}
