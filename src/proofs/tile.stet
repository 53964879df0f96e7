// The format of a tile's levels, and what stays true while they're set or read.
part of tile

spec fn level_in(extent: Extent, levels: [i32], point: Point) -> Int {
  opaque

  claim extent.has(point) or result == 0
  claim -(1 << 31) <= result < 1 << 31

  if extent.has(point) {
    Int(levels.get(point.y * (extent.width + 1) + point.x) else 0)
  } else {
    0
  }
}

spec fn are_levels_of(mesh: Mesh, holes: Holes, levels: [i32], step: Step) -> Bool {
  levels.size == mesh.extent.sample_count() and every point: Point {
    level = level_in(mesh.extent, levels, point)
    level == 0
      or mesh.includes(point) and not holes.includes(point) and rounding.is_in_range(level, step)
  }
}

spec fn is_set_before(mesh: Mesh, levels: [i32], ground: Ground, x: Int, y: Int) -> Bool {
  every point: Point {
    if mesh.includes(point)
        and not ground.holes.includes(point)
        and (point.y < y or point.y == y and point.x < x) {
      level_in(mesh.extent, levels, point) * ground.step == ground.rounded(point.x, point.y)
    }
  }
}

spec fn corner_prediction(extent: Extent, levels: [i32], corner: Point) -> Int {
  if corner == northwest { 0 } else { level_in(extent, levels, northwest) }
}

spec fn is_real_in(extent: Extent, holes: Holes, point: Point) -> Bool {
  extent.has(point) and not holes.includes(point)
}

spec fn stand_in_for(extent: Extent, holes: Holes, diamond: Diamond) -> Point {
  opaque

  require extent.has_diamond(diamond)
  claim diamond.ends().has(result) or diamond.apexes().has(result)

  first = diamond.northwest_corner()
  ([a, b], [c, d]) = (diamond.ends(), diamond.apexes())
  [first, a, b, c, d].first_where(corner => is_real_in(extent, holes, corner)) else first
}

spec fn prediction(extent: Extent, holes: Holes, levels: [i32], diamond: Diamond) -> Int {
  require extent.has_diamond(diamond)

  ([a, b], [c, d]) = (diamond.ends(), diamond.apexes())
  ends = level_in(extent, levels, a) + level_in(extent, levels, b)
  apexes = level_in(extent, levels, c) + level_in(extent, levels, d)
  has_ends = is_real_in(extent, holes, a) and is_real_in(extent, holes, b)
  has_apexes = is_real_in(extent, holes, c) and is_real_in(extent, holes, d)
  match (has_ends, has_apexes) {
    (true, true) => (ends + apexes + 2).floor_div(4)
    (true, false) => (ends + 1).floor_div(2)
    (false, true) => (apexes + 1).floor_div(2)
    (false, false) => level_in(extent, levels, stand_in_for(extent, holes, diamond))
  }
}

// Whether `data` has the levels of these corners from bit `at` on, and then all the rest.
spec fn Tile.has_corners_at(self, corners: [Point], coder: Coder, data: [u8], at: Int) -> Bool {
  corner = corners.first() else return @has_centers_at(all_diamonds(@mesh.extent), coder, data, at)
  if @holes.includes(corner) { return @has_corners_at(corners[1..], coder, data, at) }
  correction =
    i32.of(@level_at(corner) - corner_prediction(@mesh.extent, @levels, corner)) else return false
  coder.is_at(correction, data, at)
    and @has_corners_at(corners[1..], coder.after(correction), data, at + coder.size_of(correction))
}

// Whether `data` has the levels of these diamonds' vertices from bit `at` on, and then ends.
spec fn Tile.has_centers_at(self, diamonds: [Diamond], coder: Coder, data: [u8], at: Int) -> Bool {
  diamond = diamonds.first() else return bit_stream.ends_at(data, at)
  if not (@mesh.extent.has_diamond(diamond) and @mesh.includes(diamond.center))
      or @holes.includes(diamond.center) {
    return @has_centers_at(diamonds[1..], coder, data, at)
  }

  correction = i32.of(
    @level_at(diamond.center) - prediction(@mesh.extent, @holes, @levels, diamond)
  ) else return false
  coder.is_at(correction, data, at)
    and @has_centers_at(
      diamonds[1..],
      coder.after(correction),
      data,
      at + coder.size_of(correction),
    )
}

spec fn Tile.has_levels_at(
  self,
  mesh: Mesh,
  holes: Holes,
  step: Step,
  data: [u8],
  at: Int,
) -> Bool {
  @mesh == mesh
    and @holes == holes
    and @step == step
    and @has_corners_at(mesh.extent.tile_corners(), Coder(), data, at)
}

// Whether all that's missing from `out` is the levels that a sweep has still to pass.
spec fn Tile.is_written_up_to(self, sweep: Sweep, coder: Coder, out: Writer) -> Bool {
  every data: List<u8> {
    if has_written(data, out) and @has_centers_at(sweep.remaining(), coder, data, out.position()) {
      @is_in(data)
    }
  }
}

// Whether `levels` has those of this tile's that a sweep has passed, and the rest are at `at`.
spec fn Tile.is_read_up_to(
  self,
  sweep: Sweep,
  levels: [i32],
  coder: Coder,
  data: [u8],
  at: Int,
) -> Bool {
  @has_centers_at(sweep.remaining(), coder, data, at) and every point: Point {
    level_in(sweep.extent, levels, point) == if sweep.is_done(point) { @level_at(point) } else { 0 }
  }
}

proof fn same_levels(extent: Extent, a: [i32], b: [i32]) {
  require a.size == extent.sample_count(), b.size == a.size
  require every point: Point { level_in(extent, a, point) == level_in(extent, b, point) }

  claim a == b

  prove every index in 0..a.size { a[index] == b[index] } by {
    geometry.index_has_a_sample(extent, index)
  }
}

pub proof fn corner_has_all_weight(tile: Tile, triangle: Triangle, corner: Point) {
  require triangle.is_placed(), triangle.corners().has(corner)

  claim triangle.whole_weight() > 0
  claim tile.weighted_height(triangle, corner)
    == tile.exact_height(corner) * triangle.whole_weight()
}
