// Lemmas about where tiles are.
part of layout

pub proof fn tile_is_in_grid(layout: Layout, tile: Int) {
  require layout.has_tile(tile)

  spec place = layout.place_of(tile)
  spec origin = layout.origin_of(tile)
  claim layout.tile_at(place) == tile
  claim 0 <= origin.x < layout.columns - 1 and 0 <= origin.y < layout.rows - 1
  claim layout.extent_of(tile) returns _
}

pub proof fn place_has_tile(layout: Layout, place: Point) {
  claim if layout.tile_at(place) is some(tile) {
    layout.has_tile(tile) and layout.place_of(tile) == place
  }
}

pub proof fn neighbors_are_mutual(layout: Layout, tile: Int, direction: Point) {
  require layout.has_tile(tile), directions.has(direction)

  claim if layout.neighbor_of(tile, direction) is some(other) {
    layout.has_tile(other)
      and other != tile
      and layout.neighbor_of(other, direction.turned().turned()) == tile
  }

  tile_is_in_grid(layout, tile)
  place_has_tile(layout, layout.place_of(tile).plus(direction))
}

// Whether a point is on the line of a tile's edge in that direction.
pub spec fn Layout.is_on_edge(self, direction: Point, point: Point) -> Bool {
  if direction.x == 0 {
    point.y == if direction.y > 0 { @tile_size } else { 0 }
  } else {
    point.x == if direction.x > 0 { @tile_size } else { 0 }
  }
}

// A neighbor has all of the edge that faces it.
pub proof fn edge_is_shared(layout: Layout, tile: Int, direction: Point, other: Int) {
  require layout.has_tile(tile),
    directions.has(direction),
    layout.neighbor_of(tile, direction) == other

  spec ours = layout.extent_of(tile)
  spec theirs = layout.extent_of(other)
  claim if direction.x == 0 { ours.width == theirs.width } else { ours.depth == theirs.depth }
  claim direction.x != 1 or ours.width == layout.tile_size
  claim direction.y != 1 or ours.depth == layout.tile_size
  claim direction.x != -1 or theirs.width == layout.tile_size
  claim direction.y != -1 or theirs.depth == layout.tile_size

  tile_is_in_grid(layout, tile)
  place_has_tile(layout, layout.place_of(tile).plus(direction))
  tile_is_in_grid(layout, other)
}

// Two tiles only share a corner, or a sample on the edge between neighbors.
pub proof fn only_edges_are_shared(
  layout: Layout,
  tile: Int,
  point: Point,
  other: Int,
  theirs: Point,
) {
  require layout.is_same_sample(tile, point, other, theirs)

  claim tile == other and point == theirs
    or layout.extent_of(tile).is_tile_corner(point)
    or any direction in directions {
      layout.neighbor_of(tile, direction) == other
        and layout.is_on_edge(direction, point)
        and theirs == layout.seen_from(direction, point)
    }

  tile_is_in_grid(layout, tile)
  tile_is_in_grid(layout, other)
  direction = layout.place_of(other).minus(layout.place_of(tile))
  prove direction.x * layout.tile_size == point.x - theirs.x
  prove direction.y * layout.tile_size == point.y - theirs.y
  prove -1 <= direction.x <= 1 and -1 <= direction.y <= 1
}

pub proof fn sample_has_a_tile(layout: Layout, sample: Point) {
  require 0 <= sample.x < layout.columns, 0 <= sample.y < layout.rows

  spec tile = layout.tile_with(sample)
  claim layout.has_tile(tile) and layout.extent_of(tile).has(sample.minus(layout.origin_of(tile)))

  place = Point {
    x: max(sample.x - 1, 0) / layout.tile_size,
    y: max(sample.y - 1, 0) / layout.tile_size,
  }

  prove layout.tile_at(place) == tile
}

// No earlier tile has a sample that's off a tile's north and west edges.
pub proof fn tile_is_first_inside(layout: Layout, tile: Int, point: Point) {
  require layout.has_tile(tile), layout.extent_of(tile).has(point), point.x > 0, point.y > 0

  claim layout.tile_with(layout.origin_of(tile).plus(point)) == tile

  tile_is_in_grid(layout, tile)
  (place, sample) = (layout.place_of(tile), layout.origin_of(tile).plus(point))
  prove (sample.x - 1) / layout.tile_size == place.x
  prove (sample.y - 1) / layout.tile_size == place.y
}
