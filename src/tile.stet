// The bits of one tile, which refer to nothing in any other.
//
// First come the holes if the file has any, and then the splits, as src/holes.stet and
// src/splits.stet describe them. Then come the levels of the vertices that aren't holes, with the
// tile's corners first and the rest in the splits' order, each as a correction to what the vertices
// before it predict. Zeros fill the last byte.
import cursor/low_bits { Reader, Writer }
import ./bit_stream { has_written, source }
import ./corrections { Coder }
import ./geometry { Diamond, Extent, Point, Triangle }
import ./ground { Ground }
import ./height
import ./holes { Holes }
import ./mesh { Mesh }
import ./rounding { Rounded, Step }
import ./sweep { Sweep, all_diamonds }

part proofs/tile

// The mesh goes over the holes too. `levels` has a place for every sample, but only those of real
// vertices are set.
pub type Tile {
  pub readonly mesh: Mesh,
  pub readonly holes: Holes,
  levels: List<i32>,
  pub readonly step: Step,
}
  claim @holes.suit(@mesh.extent)
  claim are_levels_of(@mesh, @holes, @levels, @step)

pub type Malformed {}

// A height that nothing in a tile is below. It's never above 0, since holes and samples that aren't
// vertices are kept at level 0, and a floor has to be under those too.
pub type Floor = Int where it <= 0

pub spec fn Tile.level_at(self, point: Point) -> Int { level_in(@mesh.extent, @levels, point) }

pub spec fn Tile.exact_height(self, vertex: Point) -> Int { @level_at(vertex) * @step }

pub spec fn Tile.has_floor(self, floor: Floor) -> Bool {
  every point: Point { @exact_height(point) >= floor }
}

pub proof fn Tile.is_never_below_lowest(self) { claim @has_floor(rounding.lowest) }

// The height of one of the tile's triangles at a point, times the triangle's `whole_weight`.
pub spec fn Tile.weighted_height(self, triangle: Triangle, point: Point) -> Int {
  require triangle.is_placed()

  [apex, first, second] = triangle.corners()
  triangle.apex_weight(point.x, point.y) * @exact_height(apex)
    + triangle.first_weight(point.x, point.y) * @exact_height(first)
    + triangle.second_weight(point.x, point.y) * @exact_height(second)
}

// Whether the tile has the ground's holes, and each other vertex has its rounded height.
pub spec fn Tile.is_on(self, ground: Ground) -> Bool {
  @holes == ground.holes and every point: Point {
    if @mesh.includes(point) {
      @exact_height(point)
        == if @holes.includes(point) { 0 } else { ground.rounded(point.x, point.y) }
    }
  }
}

pub fn Tile.new(mesh: Mesh, ground: Ground) -> Tile {
  proved require ground.covers(mesh.extent)
  claim never panics
  claim terminates
  claim result.mesh == mesh and result.step == ground.step and result.is_on(ground)

  extent = mesh.extent
  var levels = no_levels(extent)
  for y in 0..extent.depth + 1 {
    for x in 0..extent.width + 1 {
      invariant is_set_before(mesh, levels, ground, x, y)

      point = Point { x, y }

      if mesh.has_vertex(point) and not ground.holes.has(point) {
        set_level(extent, edit levels, point, i32(ground.level_at(point)))
      }
    }
  }

  Tile { mesh, holes: ground.holes, levels, step: ground.step }
}

pub inline fn Tile.has_real_vertex(self, point: Point) -> Bool {
  claim if @mesh.extent.has(point) {
    result == (@mesh.includes(point) and not @holes.includes(point))
  }

  @mesh.has_vertex(point) and not @holes.has(point)
}

pub fn Tile.real_vertex_count(self) -> Int {
  if not @holes.are_possible() { return @mesh.vertex_count() }

  var count = 0
  for y in 0..=@mesh.extent.depth {
    for x in 0..=@mesh.extent.width { count += Int(@has_real_vertex(Point { x, y })) }
  }

  count
}

// Whether a triangle is part of the surface. Those of the mesh that have a hole are left out.
pub spec fn Tile.has_face(self, triangle: Triangle) -> Bool {
  @mesh.has_triangle(triangle) and @holes.is_all(triangle, is_hole: false)
}

// Whether one of the mesh's triangles is a face.
pub inline fn Tile.keeps(self, triangle: Triangle) -> Bool {
  claim if @mesh.has_triangle(triangle) { result == @has_face(triangle) }

  not @holes.touch(triangle)
}

// Returns the height of a vertex, or 0 if it's a hole.
pub fn Tile.height_at(self, vertex: Point) -> Rounded {
  claim if @mesh.extent.has(vertex) { result == @exact_height(vertex) }

  Rounded(level_of(@mesh.extent, @levels, vertex) * @step)
}

// Returns the height of the lowest vertex, or 0 if they're all above sea level.
pub fn Tile.lowest_height(self) -> Floor {
  claim @has_floor(result)

  var lowest = i32(0)
  for level in @levels { lowest = min(lowest, level) }
  Int(lowest) * @step
}

// Returns none if the sample is no vertex.
pub fn Tile.vertex_height(self, point: Point) -> Rounded? {
  proved require @mesh.extent.has(point)
  claim never panics
  claim (result is not none) == @mesh.includes(point)
  claim if result is some(height) { height == @exact_height(point) }

  if @mesh.has_vertex(point) { @height_at(point) } else { none }
}

// Whether `data` is all of this tile's bits.
pub spec fn Tile.is_in(self, data: [u8]) -> Bool {
  opaque
  all = all_diamonds(@mesh.extent)
  start = @holes.end_in(data, 0) else return false
  @mesh.is_at(all, data, start)
    and @has_corners_at(@mesh.extent.tile_corners(), Coder(), data, start + @mesh.bit_count(all))
}

pub fn Tile.encode(self) -> List<u8> {
  claim @is_in(result)

  extent = @mesh.extent
  var out = Writer.new(), coder = Coder()
  @holes.write(edit out)
  @mesh.write(edit out)

  corners = extent.tile_corners()
  for at, corner in corners {
    invariant every data: List<u8> {
      if has_written(data, out) and @has_corners_at(corners[at..], coder, data, out.position()) {
        @is_in(data)
      }
    }

    if @holes.has(corner) { continue }
    level = Int(level_of(extent, @levels, corner))
    coder.write(edit out, i32(level - predict_corner(extent, @levels, corner)))
  }

  var sweep = Sweep(extent)
  loop {
    invariant sweep.extent == extent and @is_written_up_to(sweep, coder, out)

    while sweep.next_in_row() is some(diamond) {
      invariant sweep.extent == extent and @is_written_up_to(sweep, coder, out)

      if @has_real_vertex(diamond.center) {
        level = Int(level_of(extent, @levels, diamond.center))
        coder.write(edit out, i32(level - predict(extent, @holes, @levels, diamond)))
      }
    }

    if not sweep.start_next_row() { break }
  }

  bit_stream.finish(out)
}

// `has_holes` says whether the tile's file has any.
pub fn decode(bytes: [u8], extent: Extent, step: Step, has_holes: Bool) -> Tile fails Malformed {
  claim never panics except ["deep recursion"]
  claim terminates
  claim if succeeds { result.mesh.extent == extent and result.step == step }

  // A tile reads back as it was written.
  claim every written: Tile {
    if written.mesh.extent == extent
        and written.step == step
        and written.holes.are_for(extent, has_holes)
        and written.is_in(bytes) {
      succeeds and result == written
    }
  }

  var input = low_bits.reader(bytes)
  prove source(input) == bytes
  holes = (if has_holes { Holes.read(edit input, extent) } else { Holes() }) catch _ {
    fail Malformed {}
  }

  mesh = Mesh.read(edit input, extent) catch _ { fail Malformed {} }
  levels = read_levels(edit input, mesh, holes, step) catch _ { fail Malformed {} }
  spare = input.remaining()
  if spare >= 8 or (bit_stream.read(edit input, spare) catch _ { never }) != 0 { fail Malformed {} }
  Tile { mesh, holes, levels, step }
}

fn read_levels(edit input: Reader, mesh: Mesh, holes: Holes, step: Step) -> List<i32> {
  spec data = source(old input)
  spec start = old input.position
  claim source(input) == data
  claim if succeeds { are_levels_of(mesh, holes, result, step) }
  claim every written: Tile {
    if written.has_levels_at(mesh, holes, step, data, start) {
      succeeds and result == written.levels and bit_stream.ends_at(data, input.position)
    }
  }

  extent = mesh.extent
  var levels = no_levels(extent), coder = Coder()
  corners = extent.tile_corners()
  for at, corner in corners {
    invariant source(input) == data and are_levels_of(mesh, holes, levels, step)
    invariant every written: Tile {
      if written.has_levels_at(mesh, holes, step, data, start) {
        written.has_corners_at(corners[at..], coder, data, input.position) and every point: Point {
          level_in(extent, levels, point)
            == if corners[..at].has(point) { written.level_at(point) } else { 0 }
        }
      }
    }

    prove at == 0 or corners[..at].has(corners[0])
    if holes.has(corner) { continue }
    level = predict_corner(extent, levels, corner) + coder.read(edit input)
    set_level(extent, edit levels, corner, checked(level, step))
  }

  var sweep = Sweep(extent)
  loop {
    decreases sweep.rows_left()
    invariant source(input) == data
      and are_levels_of(mesh, holes, levels, step)
      and sweep.extent == extent
    invariant every written: Tile {
      if written.has_levels_at(mesh, holes, step, data, start) {
        written.is_read_up_to(sweep, levels, coder, data, input.position)
      }
    }

    spec rows = sweep.rows_left()
    while sweep.next_in_row() is some(diamond) {
      decreases sweep.remaining().size
      invariant sweep.rows_left() == rows
      invariant source(input) == data
        and are_levels_of(mesh, holes, levels, step)
        and sweep.extent == extent
      invariant every written: Tile {
        if written.has_levels_at(mesh, holes, step, data, start) {
          written.is_read_up_to(sweep, levels, coder, data, input.position)
        }
      }

      if mesh.has_vertex(diamond.center) and not holes.has(diamond.center) {
        level = predict(extent, holes, levels, diamond) + coder.read(edit input)
        set_level(extent, edit levels, diamond.center, checked(level, step))
      }
    }

    if not sweep.start_next_row() { break }
  }

  prove every written: Tile {
    if written.has_levels_at(mesh, holes, step, data, start) { levels == written.levels }
  } by {
    same_levels(extent, levels, written.levels)
  }

  levels
}

inline fn checked(level: Int, step: Step) -> i32 fails Malformed {
  claim succeeds == rounding.is_in_range(level, step)
  claim if succeeds { result == level }

  if level.abs() > 2 * height.limit / step { fail Malformed {} }
  i32(level)
}

inline fn no_levels(extent: Extent) -> List<i32> {
  claim result.size == extent.sample_count()
  claim every point: Point { level_in(extent, result, point) == 0 }

  List.filled(extent.sample_count(), i32(0))
}

inline fn level_of(extent: Extent, levels: [i32], point: Point) -> i32 {
  claim if extent.has(point) { result == level_in(extent, levels, point) }

  levels[extent.index_of(point)]
}

inline fn set_level(extent: Extent, edit levels: [i32], vertex: Point, level: i32) {
  proved require extent.has(vertex)
  claim every point: Point {
    level_in(extent, levels, point)
      == if point == vertex { Int(level) } else { level_in(extent, old levels, point) }
  }

  proof geometry.index_is_unique(extent, vertex)
  levels[extent.index_of(vertex)] = level
}

// The first corner predicts the others, and 0 predicts it. If it's a hole, 0 predicts them all.
inline fn predict_corner(extent: Extent, levels: [i32], corner: Point) -> Int {
  claim result == corner_prediction(extent, levels, corner)

  if corner == northwest { 0 } else { level_of(extent, levels, northwest) }
}

const northwest = Point { x: 0, y: 0 }

// Returns the mean level of the corners of a vertex's diamond, with a half rounded up. Corners only
// count in opposite pairs, so that a slope doesn't sway it. If the border and the holes leave
// neither pair, one corner stands in.
inline fn predict(extent: Extent, holes: Holes, levels: [i32], diamond: Diamond) -> Int {
  proved require extent.has_diamond(diamond)
  claim result == prediction(extent, holes, levels, diamond)

  var sum = 0, pairs = 0
  for [first, second] in [diamond.ends(), diamond.apexes()] {
    if is_real(extent, holes, first) and is_real(extent, holes, second) {
      sum += Int(level_of(extent, levels, first)) + level_of(extent, levels, second)
      pairs += 1
    }
  }

  if pairs > 0 { return (sum + pairs) >> pairs }
  level_of(extent, levels, stand_in(extent, holes, diamond))
}

// Returns the first of a diamond's corners that's real, starting with the one to the north or west.
// If none is, it's still that one, which then predicts 0.
fn stand_in(extent: Extent, holes: Holes, diamond: Diamond) -> Point {
  proved require extent.has_diamond(diamond)
  claim result == stand_in_for(extent, holes, diamond) and extent.has(result)

  first = diamond.center.minus(Point { x: diamond.arm.x.abs(), y: diamond.arm.y.abs() })
  proof geometry.northwest_corner_is_inside(extent, diamond)
  ([a, b], [c, d]) = (diamond.ends(), diamond.apexes())
  for corner in [first, a, b, c, d] {
    if is_real(extent, holes, corner) { return corner }
  }

  first
}

inline fn is_real(extent: Extent, holes: Holes, point: Point) -> Bool {
  claim result == is_real_in(extent, holes, point)

  extent.has(point) and not holes.has(point)
}
