// SPEC.md's rules and those for holes, in the words that `terrain.encode` and `terrain.round_trip`
// claim them in. A mesh's triangles go over the holes too, and its faces are those that remain.
import ./geometry { Point, Triangle }
import ./grid { Grid }
import ./ground { Ground }
import ./height { Tolerance }
import ./layout { Layout, sample_has_a_tile }
import ./mesh { Mesh }
import ./refine
import ./rounding
import ./surface { Surface }
import ./tile { Tile, corner_has_all_weight }

part proofs/rules

pub spec fn are_kept(grid: Grid, tolerance: Int, layout: Layout, tiles: [Tile]) -> Bool {
  fit_layout(grid, layout, tiles)
    and cover_grid(grid, layout, tiles)
    and have_same_holes(grid, layout, tiles)
    and are_within_tolerance(grid, tolerance, layout, tiles)
    and leave_out_just_holes(grid, tolerance, layout, tiles)
    and have_same_seams(layout, tiles)
    and are_joined(layout, tiles)
}

pub spec fn fit_layout(grid: Grid, layout: Layout, tiles: [Tile]) -> Bool {
  layout.columns == grid.columns and layout.rows == grid.rows and have_extents(layout, tiles)
}

pub spec fn have_extents(layout: Layout, tiles: [Tile]) -> Bool {
  tiles.size == layout.tile_count()
    and every number, tile in tiles { tile.mesh.extent == layout.extent_of(number) }
}

// Every sample of the grid is in a triangle of some tile, or on its sides.
pub spec fn cover_grid(grid: Grid, layout: Layout, tiles: [Tile]) -> Bool {
  require fit_layout(grid, layout, tiles)

  every y in 0..grid.rows {
    every x in 0..grid.columns {
      any number, tile in tiles {
        origin = layout.origin_of(number)
        any triangle: Triangle {
          tile.mesh.has_triangle(triangle) and triangle.contains(x - origin.x, y - origin.y)
        }
      }
    }
  }
}

// In each tile that has it, a sample is a hole exactly if it's one in the grid.
pub spec fn have_same_holes(grid: Grid, layout: Layout, tiles: [Tile]) -> Bool {
  require fit_layout(grid, layout, tiles)

  every number, tile in tiles {
    tile.holes.are_under(grid, layout.origin_of(number), layout.extent_of(number))
  }
}

// Every real height is within the tolerance of each triangle that it's in or on.
pub spec fn are_within_tolerance(
  grid: Grid,
  tolerance: Int,
  layout: Layout,
  tiles: [Tile],
) -> Bool {
  require fit_layout(grid, layout, tiles)

  every number, tile in tiles {
    every triangle: Triangle {
      every point: Point {
        if tile.mesh.has_triangle(triangle)
            and triangle.contains(point.x, point.y)
            and not tile.holes.includes(point) {
          is_close(
            tile,
            triangle,
            point,
            real_height(grid, layout.origin_of(number), point),
            tolerance,
          )
        }
      }
    }
  }
}

pub spec fn is_close(
  tile: Tile,
  triangle: Triangle,
  point: Point,
  real: Int,
  tolerance: Int,
) -> Bool {
  opaque

  require triangle.is_placed()

  whole = triangle.whole_weight()
  (real - tolerance) * whole <= tile.weighted_height(triangle, point) <= (real + tolerance) * whole
}

pub spec fn leave_out_just_holes(
  grid: Grid,
  tolerance: Int,
  layout: Layout,
  tiles: [Tile],
) -> Bool {
  require fit_layout(grid, layout, tiles)

  every number, tile in tiles {
    every triangle: Triangle {
      every point: Point {
        if tile.mesh.has_triangle(triangle) and triangle.contains(point.x, point.y) {
          is_kept_if_real(grid, tolerance, layout.origin_of(number), tile, triangle, point)
        }
      }
    }
  }
}

// No face touches a hole. A triangle with a real sample is only left out if it's a half cell, and
// then that sample is a vertex, within the tolerance.
pub spec fn is_kept_if_real(
  grid: Grid,
  tolerance: Int,
  origin: Point,
  tile: Tile,
  triangle: Triangle,
  point: Point,
) -> Bool {
  opaque

  require triangle.is_placed()

  if grid.lacks(origin.x + point.x, origin.y + point.y) { return not tile.has_face(triangle) }
  tile.has_face(triangle)
    or triangle.is_smallest()
      and tile.mesh.includes(point)
      and (tile.exact_height(point) - real_height(grid, origin, point)).abs() <= tolerance
}

// The grid's height at a point of the tile that starts at `origin`.
pub spec fn real_height(grid: Grid, origin: Point, point: Point) -> Int {
  grid.heights.get((origin.y + point.y) * grid.columns + origin.x + point.x) else 0
}

// Tiles that share a sample agree on whether it's a hole or a vertex, and on that vertex's height.
pub spec fn have_same_seams(layout: Layout, tiles: [Tile]) -> Bool {
  every number, tile in tiles {
    every other_number, other in tiles {
      every point: Point {
        every theirs: Point {
          if layout.is_same_sample(number, point, other_number, theirs) {
            are_alike(tile, point, other, theirs)
          }
        }
      }
    }
  }
}

pub spec fn are_alike(tile: Tile, point: Point, other: Tile, theirs: Point) -> Bool {
  tile.mesh.includes(point) == other.mesh.includes(theirs)
    and tile.holes.includes(point) == other.holes.includes(theirs)
    and (not tile.mesh.includes(point) or tile.exact_height(point) == other.exact_height(theirs))
}

// If a corner of one triangle touches another, of any tile, it's a corner of that one too.
pub spec fn are_joined(layout: Layout, tiles: [Tile]) -> Bool {
  require tiles.size == layout.tile_count()

  every number, tile in tiles {
    every other_number, other in tiles {
      every triangle: Triangle {
        every touching: Triangle {
          if tile.mesh.has_triangle(triangle) and other.mesh.has_triangle(touching) {
            meet_at_corners(
              triangle,
              layout.origin_of(number),
              touching,
              layout.origin_of(other_number),
            )
          }
        }
      }
    }
  }
}

pub spec fn meet_at_corners(
  triangle: Triangle,
  origin: Point,
  other: Triangle,
  other_origin: Point,
) -> Bool {
  opaque

  require triangle.is_placed(), other.is_placed()

  every corner in other.corners() {
    (x, y) = (other_origin.x + corner.x - origin.x, other_origin.y + corner.y - origin.y)
    not triangle.contains(x, y) or any own in triangle.corners() { own.x == x and own.y == y }
  }
}

// No split could be done without: any other meshes that suit the grid within that tolerance, with
// heights rounded to that step, and match at their seams, have all of these tiles' vertices.
pub spec fn are_coarsest(
  grid: Grid,
  tolerance: Int,
  step: Int,
  layout: Layout,
  tiles: [Tile],
) -> Bool {
  opaque
  any grounds: List<Ground> {
    grounds.size == tiles.size
      and (every number, ground in grounds {
        ground.is_under(grid, layout, number)
          and ground.step == step
          and ground.tolerance == tolerance
      })
      and every others: List<Mesh> {
        if refine.would_do(layout, grounds, others) {
          every number, tile in tiles { others[number].extends(tile.mesh) }
        }
      }
  }
}

// So a grid with no holes loses no triangle, and all of the above is about its whole surface.
pub proof fn whole_grid_keeps_all(
  grid: Grid,
  tolerance: Tolerance,
  layout: Layout,
  tiles: [Tile],
  number: Int,
  triangle: Triangle,
) {
  require are_kept(grid, tolerance, layout, tiles), layout.has_tile(number)
  require grid.lacks_nothing(), tiles[number].mesh.has_triangle(triangle)

  claim tiles[number].has_face(triangle)

  prove every point: Point {
    if triangle.contains(point.x, point.y) { not tiles[number].holes.includes(point) }
  } by {
    geometry.samples_are_inside(tiles[number].mesh.extent, triangle, point)
  }
}

// So the height that an ASCII grid gets for a tile's real sample is within the tolerance too.
pub proof fn written_heights_are_close(
  grid: Grid,
  tolerance: Tolerance,
  layout: Layout,
  tiles: [Tile],
  number: Int,
  point: Point,
) {
  require are_kept(grid, tolerance, layout, tiles),
    layout.has_tile(number),
    layout.extent_of(number).has(point),
    not tiles[number].holes.includes(point)

  claim if Surface(tiles[number]) returns heights {
    (
      surface.unscaled(heights.scaled_height_at(point))
        - real_height(grid, layout.origin_of(number), point)
    ).abs() <= tolerance
  }

  surface_is_close(grid, tolerance, layout, tiles, number, Surface(tiles[number]), point)
}
