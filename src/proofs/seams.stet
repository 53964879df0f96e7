// Why it's enough to compare each sample with the first tile that has it.
part of seams

spec fn is_like_first(layout: Layout, tiles: [Tile], number: Int, point: Point) -> Bool {
  opaque

  require rules.have_extents(layout, tiles), layout.has_tile(number)

  if not layout.extent_of(number).has(point) { return false }
  sample = layout.origin_of(number).plus(point)
  first = layout.tile_with(sample)
  layout.has_tile(first)
    and rules.are_alike(tiles[number], point, tiles[first], sample.minus(layout.origin_of(first)))
}

spec fn is_all_like_first(layout: Layout, tiles: [Tile], number: Int) -> Bool {
  require rules.have_extents(layout, tiles), layout.has_tile(number)

  every point: Point {
    if layout.extent_of(number).has(point) { is_like_first(layout, tiles, number, point) }
  }
}

proof fn inside_is_like_first(layout: Layout, tiles: [Tile], number: Int, point: Point) {
  require rules.have_extents(layout, tiles), layout.has_tile(number)
  require layout.extent_of(number).has(point), point.x > 0, point.y > 0

  claim is_like_first(layout, tiles, number, point)

  tile_is_first_inside(layout, number, point)
}

proof fn same_seams_are_like_first(layout: Layout, tiles: [Tile]) {
  require rules.have_extents(layout, tiles), rules.have_same_seams(layout, tiles)

  claim every number in 0..tiles.size {
    every point: Point {
      if layout.extent_of(number).has(point) { is_like_first(layout, tiles, number, point) }
    }
  } by {
    sample = layout.origin_of(number).plus(point)
    sample_has_a_tile(layout, sample)
    first = layout.tile_with(sample)
    theirs = sample.minus(layout.origin_of(first))
    prove layout.is_same_sample(number, point, first, theirs)
    prove layout.is_same_sample(first, theirs, number, point)
  }
}

proof fn like_first_makes_same_seams(layout: Layout, tiles: [Tile]) {
  require rules.have_extents(layout, tiles)
  require every number in 0..tiles.size { is_all_like_first(layout, tiles, number) }

  claim rules.have_same_seams(layout, tiles)

  prove every number, tile in tiles {
    every other_number, other in tiles {
      every point: Point {
        every theirs: Point {
          if layout.is_same_sample(number, point, other_number, theirs) {
            rules.are_alike(tile, point, other, theirs)
          }
        }
      }
    }
  } by {
    prove is_like_first(layout, tiles, number, point)
    prove is_like_first(layout, tiles, other_number, theirs)
  }
}
