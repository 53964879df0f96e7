// The number that a decoded ASCII grid has for each hole, and the real ground that it would hide.
import parallel
import ./geometry { Point }
import ./height
import ./surface { Surface }
import ./terrain { Terrain }
import ./tile { Tile }

pub type Nodata = Int where -9_999_999 <= it <= 9_999_999

// This is out of the range of heights, even once they're rounded.
pub const usual: Nodata = -9_999_999

// A reader takes this for the marker if a header has none.
pub const implied: Nodata = -9999

// Returns the `nodata_value` for a grid's header, if it's to have one.
pub fn for_header(terrain: Terrain, chosen: Nodata?) -> Nodata? {
  claim if chosen is not none { result == chosen }

  // Unless the user chose it, the marker that a reader goes by hides no real ground.
  claim if chosen is none {
    every tile in terrain.tiles {
      every point: Point {
        if is_hidden(tile, Surface(tile), result else implied, point) returns is_lost {
          not is_lost
        }
      }
    }
  }

  if chosen is not none { return chosen }

  // No ground is as deep as the usual marker.
  prove every tile in terrain.tiles { tile.is_above(-2 * height.limit) } by { tile.is_in_range() }
  if terrain.has_holes { return usual }

  // Nearly all ground is far above the implied marker, and its vertices are enough to show that.
  floor = (implied + 2) * height.per_unit
  if parallel.find_where(terrain.tiles, tile => not tile.stays_above(floor)) is none { return none }
  if find_hidden(terrain, implied) is none { none } else { usual }
}

// Returns a real sample that would read as a hole under that marker, by its place in the whole
// grid.
pub fn find_hidden(terrain: Terrain, marker: Nodata) -> Point? {
  // It finds one just if there is one, in any tile.
  claim (result is none) == every tile in terrain.tiles {
    every point: Point { not is_hidden(tile, Surface(tile), marker, point) }
  }

  found = parallel.map(terrain.tiles, tile => find_in_tile(tile, Surface(tile), marker))
  for number, sample in found {
    if sample is some(point) { return terrain.origin_of(number).plus(point) }
  }

  none
}

spec fn is_hidden(tile: Tile, part: Surface, marker: Nodata, point: Point) -> Bool {
  part.extent.has(point)
    and not tile.holes.includes(point)
    and hides(marker, surface.unscaled(part.at(point)))
}

// A sample between vertices counts too, since a slope can pass through the marker.
fn find_in_tile(tile: Tile, part: Surface, marker: Nodata) -> Point? {
  claim if result is some(point) { is_hidden(tile, part, marker, point) }
  claim if result is none {
    every point: Point { not is_hidden(tile, part, marker, point) }
  }

  for y in 0..part.extent.depth + 1 {
    for x in 0..part.extent.width + 1 {
      invariant every point: Point {
        if is_hidden(tile, part, marker, point) { point.y > y or (point.y == y and point.x >= x) }
      }

      point = Point { x, y }
      if not tile.holes.has(point)
          and hides(marker, surface.unscaled(part.scaled_height_at(point))) {
        return point
      }
    }
  }

  none
}

// Readers, ours among them, take a height for a hole if it's the same 32-bit float as the marker.
fn hides(marker: Nodata, thousandths: Int) -> Bool {
  claim if thousandths >= (marker + 2) * height.per_unit { not result }

  F32(F64(thousandths) / F64(height.per_unit)) == F32(F64(marker))
}
