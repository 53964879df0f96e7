// How a grid is cut into tiles. They're numbered row by row from the northwest, and neighbors share
// the samples on their common edge.
import ./geometry { Extent, Point, TileSize }
import ./grid { Count }

part proofs/layout

pub const directions = [
  Point { x: 1, y: 0 },
  Point { x: 0, y: 1 },
  Point { x: -1, y: 0 },
  Point { x: 0, y: -1 },
]

pub data Layout { columns: Count, rows: Count, tile_size: TileSize }

pub fn Layout.tile_columns(self) -> Int { (@columns - 1).ceil_div(@tile_size) }
pub fn Layout.tile_rows(self) -> Int { (@rows - 1).ceil_div(@tile_size) }
pub fn Layout.tile_count(self) -> Int { @tile_columns() * @tile_rows() }

// Returns the number of the tile in that column and row of tiles, if there is one.
pub fn Layout.tile_at(self, place: Point) -> Int? {
  claim never panics
  claim if result is some(tile) { 0 <= tile < @tile_count() }

  if not (0 <= place.x < @tile_columns() and 0 <= place.y < @tile_rows()) { return none }
  place.y * @tile_columns() + place.x
}

// Returns the first of the tiles that have a sample of the grid.
pub fn Layout.tile_with(self, sample: Point) -> Int {
  max(sample.y - 1, 0) / @tile_size * @tile_columns() + max(sample.x - 1, 0) / @tile_size
}

// Returns a tile's column and row among the tiles.
pub fn Layout.place_of(self, tile: Int) -> Point {
  Point { x: tile % @tile_columns(), y: tile / @tile_columns() }
}

pub fn Layout.neighbor_of(self, tile: Int, direction: Point) -> Int? {
  claim if result is some(neighbor) { 0 <= neighbor < @tile_count() }

  @tile_at(@place_of(tile).plus(direction))
}

// Returns what a tile's point is called in the neighbor in that direction.
pub fn Layout.seen_from(self, direction: Point, point: Point) -> Point {
  Point { x: point.x - direction.x * @tile_size, y: point.y - direction.y * @tile_size }
}

// Returns the grid's sample that is a tile's (0, 0).
pub fn Layout.origin_of(self, tile: Int) -> Point {
  require 0 <= tile < @tile_count()
  claim never panics
  claim 0 <= result.x < @columns - 1 and 0 <= result.y < @rows - 1

  place = @place_of(tile)
  Point { x: place.x * @tile_size, y: place.y * @tile_size }
}

pub fn Layout.extent_of(self, tile: Int) -> Extent {
  require 0 <= tile < @tile_count()
  claim never panics

  origin = @origin_of(tile)
  Extent {
    size: @tile_size,
    width: min(@tile_size, @columns - 1 - origin.x),
    depth: min(@tile_size, @rows - 1 - origin.y),
  }
}

pub spec fn Layout.has_tile(self, tile: Int) -> Bool { 0 <= tile < @tile_count() }

// Whether a point of one tile and a point of another are the same sample of the grid.
pub spec fn Layout.is_same_sample(
  self,
  tile: Int,
  point: Point,
  other: Int,
  theirs: Point,
) -> Bool {
  @has_tile(tile)
    and @extent_of(tile).has(point)
    and @has_tile(other)
    and @extent_of(other).has(theirs)
    and @origin_of(tile).plus(point) == @origin_of(other).plus(theirs)
}
