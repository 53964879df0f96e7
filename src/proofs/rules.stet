// How the rules follow from what the encoder's stages claim.
part of rules

pub proof fn follow_from_stages(
  grid: Grid,
  tolerance: Int,
  layout: Layout,
  grounds: [Ground],
  meshes: [Mesh],
  tiles: [Tile],
) {
  require fit_layout(grid, layout, tiles), grounds.size == tiles.size, meshes.size == tiles.size
  require every number, ground in grounds {
    ground.is_under(grid, layout, number)
      and ground.tolerance == tolerance
      and ground.step == grounds[0].step
  }

  require every height in grid.heights {
    rounding.is_near_enough(height, grounds[0].step, tolerance)
  }

  require refine.seams_match(layout, meshes)
  require every number, tile in tiles {
    tile.mesh == meshes[number]
      and refine.follows(tile.mesh, grounds[number])
      and tile.is_on(grounds[number])
  }

  claim are_kept(grid, tolerance, layout, tiles)

  tiles_cover(grid, layout, tiles)

  prove every number, tile in tiles {
    every triangle: Triangle {
      every point: Point {
        if tile.mesh.has_triangle(triangle)
            and triangle.contains(point.x, point.y)
            and not tile.holes.includes(point) {
          is_close(
            tile,
            triangle,
            point,
            real_height(grid, layout.origin_of(number), point),
            tolerance,
          )
        }
      }
    }
  } by {
    triangle_is_close(grid, layout, number, grounds[number], tile, triangle, point)
  }

  prove are_within_tolerance(grid, tolerance, layout, tiles)
  prove have_same_holes(grid, layout, tiles)

  prove every number, tile in tiles {
    every triangle: Triangle {
      every point: Point {
        if tile.mesh.has_triangle(triangle) and triangle.contains(point.x, point.y) {
          is_kept_if_real(grid, tolerance, layout.origin_of(number), tile, triangle, point)
        }
      }
    }
  } by {
    sample_is_kept_if_real(grid, layout, number, grounds[number], tile, triangle, point)
  }

  prove leave_out_just_holes(grid, tolerance, layout, tiles)

  prove every number, tile in tiles {
    every other_number, other in tiles {
      every point: Point {
        every theirs: Point {
          if layout.is_same_sample(number, point, other_number, theirs) {
            are_alike(tile, point, other, theirs)
          }
        }
      }
    }
  } by {
    prove layout.is_same_sample(other_number, theirs, number, point)
    prove meshes[number].includes(point) == meshes[other_number].includes(theirs)
    prove tile.holes.includes(point) == other.holes.includes(theirs)
    prove grounds[number].real(point.x, point.y)
      == real_height(grid, layout.origin_of(number), point)
  }

  seams_join_tiles(layout, tiles)
}

proof fn sample_is_kept_if_real(
  grid: Grid,
  layout: Layout,
  number: Int,
  ground: Ground,
  tile: Tile,
  triangle: Triangle,
  point: Point,
) {
  require layout.columns == grid.columns,
    layout.rows == grid.rows,
    ground.is_under(grid, layout, number)
  require every height in grid.heights {
    rounding.is_near_enough(height, ground.step, ground.tolerance)
  }

  require tile.mesh.extent == layout.extent_of(number),
    tile.is_on(ground),
    refine.follows(tile.mesh, ground)
  require tile.mesh.has_triangle(triangle), triangle.contains(point.x, point.y)

  claim is_kept_if_real(grid, ground.tolerance, layout.origin_of(number), tile, triangle, point)

  mesh.triangles_are_joined(tile.mesh, triangle)
  geometry.samples_are_inside(tile.mesh.extent, triangle, point)
  geometry.halves_cover(triangle, point)
  real = ground.real(point.x, point.y)
  prove real == real_height(grid, layout.origin_of(number), point)
  prove rounding.is_near_enough(real, ground.step, ground.tolerance)
}

proof fn triangle_is_close(
  grid: Grid,
  layout: Layout,
  number: Int,
  ground: Ground,
  tile: Tile,
  triangle: Triangle,
  point: Point,
) {
  require layout.columns == grid.columns,
    layout.rows == grid.rows,
    ground.is_under(grid, layout, number)
  require every height in grid.heights {
    rounding.is_near_enough(height, ground.step, ground.tolerance)
  }

  require tile.mesh.extent == layout.extent_of(number),
    tile.is_on(ground),
    refine.follows(tile.mesh, ground)
  require tile.mesh.has_triangle(triangle), triangle.contains(point.x, point.y)
  require not tile.holes.includes(point)

  claim is_close(
    tile,
    triangle,
    point,
    real_height(grid, layout.origin_of(number), point),
    ground.tolerance,
  )

  mesh.triangles_are_joined(tile.mesh, triangle)
  geometry.samples_are_inside(tile.mesh.extent, triangle, point)
  real = ground.real(point.x, point.y)
  prove real == real_height(grid, layout.origin_of(number), point)
  if triangle.is_smallest() {
    geometry.halves_cover(triangle, point)
    corner_has_all_weight(tile, triangle, point)
    prove rounding.is_near_enough(real, ground.step, ground.tolerance)
    prove (tile.exact_height(point) - real).abs() <= ground.tolerance
  } else {
    [apex, first, second] = triangle.corners()
    prove ground.is_close_to(triangle)
    prove tile.exact_height(apex) == ground.rounded(apex.x, apex.y)
    prove tile.exact_height(first) == ground.rounded(first.x, first.y)
    prove tile.exact_height(second) == ground.rounded(second.x, second.y)
  }
}

proof fn tiles_cover(grid: Grid, layout: Layout, tiles: [Tile]) {
  require fit_layout(grid, layout, tiles)

  claim cover_grid(grid, layout, tiles)

  prove every y in 0..grid.rows {
    every x in 0..grid.columns {
      any number, tile in tiles {
        origin = layout.origin_of(number)
        any triangle: Triangle {
          tile.mesh.has_triangle(triangle) and triangle.contains(x - origin.x, y - origin.y)
        }
      }
    }
  } by {
    sample = Point { x, y }
    sample_has_a_tile(layout, sample)
    found = layout.tile_with(sample)
    mesh.triangles_cover(tiles[found].mesh, sample.minus(layout.origin_of(found)))
  }
}

pub proof fn seams_join_tiles(layout: Layout, tiles: [Tile]) {
  require have_extents(layout, tiles), have_same_seams(layout, tiles)

  claim are_joined(layout, tiles)

  prove every number, tile in tiles {
    every other_number, other in tiles {
      every triangle: Triangle {
        every touching: Triangle {
          if tile.mesh.has_triangle(triangle) and other.mesh.has_triangle(touching) {
            meet_at_corners(
              triangle,
              layout.origin_of(number),
              touching,
              layout.origin_of(other_number),
            )
          }
        }
      }
    }
  } by {
    two_triangles_meet(layout, tiles, number, triangle, other_number, touching)
  }
}

proof fn two_triangles_meet(
  layout: Layout,
  tiles: [Tile],
  number: Int,
  triangle: Triangle,
  other_number: Int,
  other: Triangle,
) {
  require have_extents(layout, tiles), have_same_seams(layout, tiles)
  require layout.has_tile(number), tiles[number].mesh.has_triangle(triangle)
  require layout.has_tile(other_number), tiles[other_number].mesh.has_triangle(other)

  claim meet_at_corners(triangle, layout.origin_of(number), other, layout.origin_of(other_number))

  (origin, other_origin) = (layout.origin_of(number), layout.origin_of(other_number))
  mesh.triangles_are_joined(tiles[number].mesh, triangle)
  mesh.triangles_are_joined(tiles[other_number].mesh, other)
  prove every corner in other.corners() {
    (x, y) = (other_origin.x + corner.x - origin.x, other_origin.y + corner.y - origin.y)
    if triangle.contains(x, y) { triangle.corners().has(Point { x, y }) }
  } by {
    point = corner.plus(other_origin).minus(origin)
    geometry.samples_are_inside(tiles[number].mesh.extent, triangle, point)
    prove layout.is_same_sample(number, point, other_number, corner)
  }
}

proof fn surface_is_close(
  grid: Grid,
  tolerance: Int,
  layout: Layout,
  tiles: [Tile],
  number: Int,
  heights: Surface,
  point: Point,
) {
  require fit_layout(grid, layout, tiles), are_within_tolerance(grid, tolerance, layout, tiles)
  require layout.has_tile(number), layout.extent_of(number).has(point)
  require not tiles[number].holes.includes(point)
  require every triangle: Triangle {
    if tiles[number].mesh.has_triangle(triangle) { heights.lies_on(tiles[number], triangle) }
  }

  spec real = real_height(grid, layout.origin_of(number), point)
  claim (heights.at(point) - real * surface.scale).abs() <= tolerance * surface.scale

  mesh.triangles_cover(tiles[number].mesh, point)
  prove every triangle: Triangle {
    if tiles[number].mesh.has_triangle(triangle) and triangle.contains(point.x, point.y) {
      (heights.at(point) - real * surface.scale).abs() <= tolerance * surface.scale
    }
  } by {
    prove is_close(tiles[number], triangle, point, real, tolerance)
    prove triangle.whole_weight() > 0
    prove heights.at(point) * triangle.whole_weight()
      == surface.scale * tiles[number].weighted_height(triangle, point)
  }
}
