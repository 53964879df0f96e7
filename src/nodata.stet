// The marker that an ASCII grid has for each hole: which samples match it as a grid is read, and
// which marker a decoded grid can be written with, so that it hides no real ground.
import parallel
import ./geometry { Point }
import ./grid { Invalid }
import ./height { Height }
import ./rounding
import ./surface { Surface }
import ./terrain { Terrain }
import ./tile { Floor, Tile }

// The marker of a grid that's being written.
pub type Nodata = Int where -9_999_999 <= it <= 9_999_999

// This is out of the range of heights, even once they're rounded.
const usual: Nodata = -9_999_999

// A reader takes this for the marker if a header has none.
const implied: Nodata = -9999

// The marker of a grid that's being read. It may be no height at all, such as nan or -3.4e38.
// `single` is none unless it rounds to a finite 32-bit float.
pub type Marker { word: Text, number: F64?, single: F32? }

// Takes the header's `nodata_value`, if it has one.
pub fn Marker.new(stated: Str?) -> Marker fails Invalid {
  word = stated else "{implied}"

  // A garbled number wouldn't match its holes. But Windows prints a nan as 1.#QNAN, for one.
  if word.bytes.any(byte => byte.is_digit()) and not word.has('#') and not is_decimal(word) {
    fail :garbled_marker
  }

  Marker { word, number: float_of(word), single: word.to_f32() }
}

// Whether a word is a number, even one that's too large for a float.
fn is_decimal(word: Str) -> Bool {
  _ = word.parse_float() catch e { return e is :too_large }
  true
}

// Whether a sample is a hole. `reading` is its word as a height, which saves reading most words as
// floats.
//
// `hides` has to agree with this, or a decoded grid could read back with holes that it never had.
pub fn Marker.matches(self, word: [u8], reading: height.Reading?) -> Bool {
  number = @number else return word.equals_no_case_ascii(@word)
  if reading is some(sample) and not is_near(sample.height, number) { return false }

  found = float_of(word) else return false

  // A tiny marker rounds to a 32-bit 0, but doesn't mean sea level.
  if found == 0.0 { return number == 0.0 }
  found == number
    or (found.is_nan() and number.is_nan())
    or (@single is some(single) and word.to_f32() == single)
}

// Whether a sample of that height could round to the same 32-bit float as `number`. Its dropped
// decimals can leave it a thousandth further away.
fn is_near(sample: Height, number: F64) -> Bool {
  thousandths = number * F64(height.per_unit)
  (F64(sample) - thousandths).abs() < 2.0 + thousandths.abs() * F64(F32.epsilon())
}

fn float_of(word: [u8]) -> F64? { word.to_float() else word.to_inf_or_nan() }

// Whether a height, once it's written, would read as a hole. Readers take it for one if it's the
// same 32-bit float as the marker. This has to agree with `Marker.matches`, and a test checks that.
fn hides(marker: Nodata, thousandths: Int) -> Bool {
  claim if thousandths >= clear_of(marker) { not result }

  F32(F64(thousandths) / F64(height.per_unit)) == F32(F64(marker))
}

// Returns a height that's so far above a marker that neither it nor any higher one is hidden. Among
// markers, 32-bit floats are at most 1 apart, so numbers that differ by 2 never round to the same.
fn clear_of(marker: Nodata) -> Int { (marker + 2) * height.per_unit }

// Why a chosen marker is refused: it would hide this sample of the whole grid.
pub type Clash { marker: Nodata, sample: Point }

pub Clash is Shown {
  fn text(self) -> Text {
    ground = "the real ground at column {@sample.x} of row {@sample.y}"
    "--nodata {@marker} would make a hole of {ground}"
  }
}

// Returns the `nodata_value` for a grid's header, if it's to have one.
pub fn for_header(terrain: Terrain, chosen: Nodata?) -> Nodata? fails Clash {
  claim if succeeds and chosen is not none { result == chosen }
  claim if succeeds and terrain.has_holes { result is not none }
  claim if fails {
    chosen is some(marker) and find_hidden(terrain, marker) returned some(_)
  }

  // The marker that a reader goes by hides no real ground.
  claim if succeeds {
    every tile in terrain.tiles {
      every point: Point {
        if is_hidden(tile, Surface(tile), result else implied, point) returns is_lost {
          not is_lost
        }
      }
    }
  }

  if chosen is some(marker) {
    if find_hidden(terrain, marker) is some(sample) { fail Clash { marker, sample } }
    return marker
  }

  // No ground is as deep as the usual marker.
  prove every tile in terrain.tiles { tile.has_floor(rounding.lowest) } by {
    tile.is_never_below_lowest()
  }

  if terrain.has_holes { return usual }
  if is_well_above(terrain, implied) { return none }
  if find_hidden(terrain, implied) is none { none } else { usual }
}

// A shortcut that saves working out every sample. None is below its tile's lowest vertex, so if all
// the vertices are clear of a marker, it hides nothing. Nearly all ground is that far above -9999.
fn is_well_above(terrain: Terrain, marker: Nodata) -> Bool {
  claim if result {
    every tile in terrain.tiles {
      any floor: Floor { tile.has_floor(floor) and floor >= clear_of(marker) }
    }
  }

  parallel.find_where(terrain.tiles, tile => tile.lowest_height() < clear_of(marker)) is none
}

// Returns a real sample that would read as a hole under that marker, by its place in the whole
// grid.
fn find_hidden(terrain: Terrain, marker: Nodata) -> Point? {
  // It finds one just if there is one, in any tile.
  claim (result is none) == every tile in terrain.tiles {
    every point: Point { not is_hidden(tile, Surface(tile), marker, point) }
  }

  found = parallel.map(terrain.tiles, tile => find_in_tile(tile, Surface(tile), marker))
  for number, sample in found {
    if sample is some(point) { return terrain.origin_of(number).plus(point) }
  }

  none
}

spec fn is_hidden(tile: Tile, part: Surface, marker: Nodata, point: Point) -> Bool {
  part.extent.has(point)
    and not tile.holes.includes(point)
    and hides(marker, surface.unscaled(part.at(point)))
}

// A sample between vertices counts too, since a slope can pass through the marker.
fn find_in_tile(tile: Tile, part: Surface, marker: Nodata) -> Point? {
  claim if result is some(point) { is_hidden(tile, part, marker, point) }
  claim if result is none {
    every point: Point { not is_hidden(tile, part, marker, point) }
  }

  for y in 0..part.extent.depth + 1 {
    for x in 0..part.extent.width + 1 {
      invariant every point: Point {
        if is_hidden(tile, part, marker, point) { point.y > y or (point.y == y and point.x >= x) }
      }

      point = Point { x, y }
      if not tile.holes.has(point)
          and hides(marker, surface.unscaled(part.scaled_height_at(point))) {
        return point
      }
    }
  }

  none
}
