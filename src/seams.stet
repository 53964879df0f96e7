// Checks that decoded tiles meet. Right checksums don't show that, since another program may have
// written the file, and in version 1 they can't tell apart two files that have the same header.
//
// A sample that several tiles share is compared with the first of them. So each tile only has to
// look at its north and west edges.
import parallel
import ./geometry { Point }
import ./layout { Layout, sample_has_a_tile, tile_is_first_inside }
import ./rules
import ./tile { Tile }

part proofs/seams

// Returns the first tile that differs from an earlier one about a sample that they share.
pub fn find_misfit(layout: Layout, tiles: [Tile]) -> Int? {
  proved require rules.have_extents(layout, tiles)
  claim never panics
  claim (result is none) == rules.have_same_seams(layout, tiles)

  fits = parallel.filled_by(tiles.size, number => meets_neighbors(layout, tiles, number))
  proof {
    if rules.have_same_seams(layout, tiles) { same_seams_are_like_first(layout, tiles) }
    if not fits.has(false) {
      prove every number in 0..tiles.size { is_all_like_first(layout, tiles, number) } by {
        prove fits[number]
      }

      like_first_makes_same_seams(layout, tiles)
    }
  }

  fits.find(false)
}

fn meets_neighbors(layout: Layout, tiles: [Tile], number: Int) -> Bool {
  proved require rules.have_extents(layout, tiles), layout.has_tile(number)
  claim never panics
  claim result == is_all_like_first(layout, tiles, number)

  extent = tiles[number].mesh.extent
  for x in 0..extent.width + 1 {
    invariant every point: Point {
      if point.y == 0 and 0 <= point.x < x { is_like_first(layout, tiles, number, point) }
    }

    if not agrees_at(layout, tiles, number, Point { x, y: 0 }) { return false }
  }

  for y in 0..extent.depth + 1 {
    invariant every point: Point {
      if point.x == 0 and 0 <= point.y < y { is_like_first(layout, tiles, number, point) }
    }

    if not agrees_at(layout, tiles, number, Point { x: 0, y }) { return false }
  }

  prove every point: Point {
    if extent.has(point) and point.x > 0 and point.y > 0 {
      is_like_first(layout, tiles, number, point)
    }
  } by {
    inside_is_like_first(layout, tiles, number, point)
  }

  true
}

fn agrees_at(layout: Layout, tiles: [Tile], number: Int, point: Point) -> Bool {
  proved require rules.have_extents(layout, tiles), layout.has_tile(number)
  proved require layout.extent_of(number).has(point)
  claim never panics
  claim result == is_like_first(layout, tiles, number, point)

  sample = layout.origin_of(number).plus(point)
  proof sample_has_a_tile(layout, sample)
  first = layout.tile_with(sample)
  theirs = sample.minus(layout.origin_of(first))
  tiles[number].vertex_height(point) == tiles[first].vertex_height(theirs)
    and tiles[number].holes.has(point) == tiles[first].holes.has(theirs)
}
